// The researchers' list of expressions.
import calls
import icons { Icon }
import widgets/dialog
import ../../src/expressions { Entry, Results }
import ./layout { Shell }
import ./parts { DownloadLink }

view ExpressionsScreen() at "/expressions" in Shell {
  live listed = await Server.expressions.list()
  live retired = @listed.filter(results => results.entry.is_retired)

  <title>"Expressions"</title>
  <header>
    <hgroup>
      <h1>"Expressions"</h1>
      <p>"What volunteers are asked about, and how they've answered."</p>
    </hgroup>
    <DownloadLink file="answers.csv"/>
    <a class="button primary" href="/expressions/new">
      <Icon name={icons.plus}/>"Add an expression"
    </a>
  </header>
  if @listed.is_empty() {
    <p class="empty">
      "There are no expressions yet. Volunteers can answer as soon as you add one."
    </p>
  }
  <Cards listed={@listed.filter(results => not results.entry.is_retired)}/>
  if not @retired.is_empty() {
    <hgroup>
      <h2>"Retired"</h2>
      <p>"These keep their answers, but aren't asked about and count for no pair."</p>
    </hgroup>
    <Cards listed={@retired}/>
  }
}

view Cards(listed: [Results]) {
  <div class="cards">
    for results in listed key results.entry.id { <ResultsCard results={results}/> }
  </div>
}

view ResultsCard(results: Results) {
  live wording = results.entry.wording

  <article class="card stack" class.retired={results.entry.is_retired}>
    <div>
      <h2 class="phrase">{@wording.phrase}</h2>
      if not @wording.example.is_blank() { <q class="example">{@wording.example}</q> }
    </div>
    <ul>
      for tally in results.tallies key tally.meaning.id {
        <Bar label={tally.meaning.text} count={tally.count} total={results.answered}/>
      }
      <Bar class="muted" label="Don't use it" count={results.not_used} total={results.answered}/>
    </ul>
    <footer class="row">
      <small class="muted">{results.answered.with_noun("answer", "answers")}</small>
      <Buttons entry={results.entry} is_answered={results.answered > 0}/>
    </footer>
  </article>
}

view Bar(label: Str, count: Int, total: Int, ...li) {
  <li ...>
    <span>{label}</span>
    <strong class="number">"{count}"</strong>
    <div class="track"><div class="bar" style.width="{100 * count / max(total, 1)}%"></div></div>
  </li>
}

view Buttons(entry: Entry, is_answered: Bool) {
  live phrase = entry.wording.phrase
  live decision = calls.deciding_on(entry)

  <a class="button ghost small end" href="/expressions/{entry.id}/edit" aria-label="Edit {@phrase}">
    "Edit"
  </a>
  if is_answered or entry.is_retired {
    verb = if entry.is_retired { "Restore" } else { "Retire" }
    <button
      class="ghost small"
      aria-label="{verb} {@phrase}"
      on.click={await Server.expressions.set_retired(entry.id, not entry.is_retired)}
    >
      {verb}
    </button>
  }
  if not is_answered {
    <button
      class="ghost small"
      aria-label="Delete {@phrase}"
      on.click={
        if await dialog.confirm("Delete “{@phrase}”?", accept: "Delete it", is_destructive: true) {
          await Server.expressions.delete(@decision.seen)
        }
      }
    >
      "Delete"
    </button>
  }
}
