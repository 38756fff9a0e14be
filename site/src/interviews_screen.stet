// The researchers' table of invitations and interviews.
import extra/data_table { DataTable, FilterOption }
import ../../share/plan { Stage }
import ../../src/interviews { Summary }
import ../../src/people
import ./layout { Shell }
import ./names { Addresses, Names, guest_labels }
import ./parts { DownloadLink, PairAvatars }
import ./plans { when_text }
import ./stages { StageBadge, stage_label }

view InterviewsScreen() at "/interviews" in Shell {
  live summaries = await Server.interviews.list()
  live addresses = await Server.people.namesakes()
  live stages =
    Stage.all.map(stage => FilterOption { value: stage.name, label: stage_label(stage) })
  live columns = [
    data_table.column("first.name", "Pair", also_shows: ["second.name"]),
    data_table.column("stage", "Status", options: @stages),
    data_table.column("plan.starts_at", "When"),
    data_table.column("covered", "Covered"),
  ]
  live table = data_table.table(@summaries, summary => summary.id, @columns)

  <title>"Interviews"</title>
  <header>
    <hgroup>
      <h1>"Interviews"</h1>
      <p>"Every pair that has been invited, newest first."</p>
    </hgroup>
    <DownloadLink file="interviews.csv"/>
  </header>
  if @summaries.is_empty() {
    <div class="empty">
      <p>"Nobody has been invited yet."</p>
      <a class="button primary" href="/pairs">"Choose a pair"</a>
    </div>
  } else {
    <dl class="stats">
      for stage in [Stage.invited, Stage.agreed, Stage.finished] {
        <div>
          <dt>{stage_label(stage)}</dt>
          <dd>"{@summaries.count(summary => summary.stage == stage)}"</dd>
        </div>
      }
    </dl>
    <DataTable table={@table} label="Interviews">
      view cell(summary, field) {
        <SummaryCell summary={summary} field={field} addresses={@addresses}/>
      }
    </DataTable>
  }
}

view SummaryCell(summary: Summary, field: Str, addresses: Addresses) {
  match field {
    "first.name" => {
      <span class="person">
        <PairAvatars first={summary.first.name} second={summary.second.name}/>
        <a class="row-link" href="/interviews/{summary.id}">
          <strong><Names labels={guest_labels(summary, addresses)}/></strong>
        </a>
      </span>
    }
    "stage" => <StageBadge stage={summary.stage}/>
    "covered" => if summary.listed > 0 { "{summary.covered} of {summary.listed}" } else { "–" }
    else => "{when_text(summary.plan)}"
  }
}
