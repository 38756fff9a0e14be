// The researchers' first screen, which ranks the pairs.
import extra/data_table { DataTable, Query }
import ../../src/pairs { RankedPair, Ranking }
import ../../src/people
import ./layout { Shell }
import ./names { Addresses, Names, labels_of }
import ./parts { PairAvatars }
import ./stages { StageBadge }

view PairsScreen(
  edit search: Text = "",
  edit page: Int = 1,
  edit page_size: Int = 25,
) at "/pairs" in Shell {
  live ranking =
    await Server.pairs.ranking(Query { search: @search, page: @page, page_size: @page_size })
  live addresses = await Server.people.namesakes()
  live query = Query { search: @search, page: @page, page_size: @page_size }
  live columns = [
    data_table.column("pair", "Pair", sortable: false),
    data_table.column("differences", "Differences", sortable: false),
    data_table.column("phrases", "Used differently", sortable: false, cell_class: "wrap"),
    data_table.column("stage", "Interview", sortable: false),
  ]
  live table = data_table.table(
    @ranking.page.rows,
    pair => "{pair.first.id} {pair.second.id}",
    @columns,
    @query,
    server_total: @ranking.page.total,
    is_loading: @ranking.page.query != @query,
    on.query: (@search, @page, @page_size) = (value.search, value.page, value.page_size),
  )

  <title>"Pairs"</title>
  <hgroup>
    <h1>"Who should talk?"</h1>
    <p>"Pairs are ranked by how many expressions they both use, with different meanings."</p>
  </hgroup>
  <dl class="stats">
    <div><dt>"Expressions"</dt><dd>{@ranking.expressions.with_commas()}</dd></div>
    <div><dt>"Available volunteers"</dt><dd>{@ranking.volunteers.with_commas()}</dd></div>
    <div><dt>"Pairs that differ"</dt><dd>{@ranking.pairs.with_commas()}</dd></div>
  </dl>
  if @ranking.pairs == 0 {
    <NoPairs ranking={@ranking}/>
  } else {
    <DataTable table={@table} label="Pairs">
      view cell(pair, field) {
        <PairCell pair={pair} field={field} addresses={@addresses}/>
      }
    </DataTable>
  }
}

view NoPairs(ranking: Ranking) {
  <div class="empty">
    if ranking.expressions == 0 {
      <p>"Begin by listing the slang that you want to ask about."</p>
      <a class="button primary" href="/expressions/new">"Add an expression"</a>
    } else if ranking.volunteers < 2 {
      <p>"It takes two volunteers to make a pair. Share this site's address, or invite them."</p>
      <a class="button primary" href="/people">"Invite volunteers"</a>
    } else {
      <p>"No two volunteers use an expression differently yet. Pairs appear as they answer."</p>
    }
  </div>
}

const most_phrases_shown = 6

view PairCell(pair: RankedPair, field: Str, addresses: Addresses) {
  match field {
    "pair" => {
      <span class="person">
        <span class="place">"{pair.place}"</span>
        <PairAvatars first={pair.first.name} second={pair.second.name}/>
        <a class="row-link" href="/pairs/{pair.first.id}/{pair.second.id}">
          <strong><Names labels={labels_of([pair.first, pair.second], addresses)}/></strong>
        </a>
      </span>
    }
    "differences" => <span class="score">"{pair.differences}"</span>
    "stage" => if pair.stage is some(stage) {
      <StageBadge stage={stage}/>
    } else {
      <span class="prompt">"Compare and invite →"</span>
    }
    else => {
      <div class="phrases">
        for i, phrase in pair.phrases if i < most_phrases_shown key i {
          <span class="badge">{phrase}</span>
        }
        if pair.phrases.size > most_phrases_shown {
          <small class="muted">"and {pair.phrases.size - most_phrases_shown} more"</small>
        }
      </div>
    }
  }
}
