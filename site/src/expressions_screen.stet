// The researchers' list of expressions.
import icons { Icon }
import ../../src/expressions { Entry }
import ./layout { Shell }

view ExpressionsScreen() at "/expressions" in Shell {
  live entries = await Server.expressions.list()

  <title>"Expressions"</title>
  <header>
    <hgroup>
      <h1>"Expressions"</h1>
      <p>"What volunteers are asked about, and how they've answered."</p>
    </hgroup>
    <a class="button primary" href="/expressions/new">
      <Icon name={icons.plus}/>"Add an expression"
    </a>
  </header>
  if @entries.is_empty() {
    <p class="empty">
      "There are no expressions yet. Volunteers can answer as soon as you add one."
    </p>
  }
  <div class="cards">
    for entry in @entries { <EntryCard entry={entry}/> }
  </div>
}

view EntryCard(entry: Entry) {
  <article class="card stack">
    <h2 class="phrase">{entry.wording.phrase}</h2>
    <ul>
      for meaning in entry.wording.meanings { <li>{meaning.text}</li> }
    </ul>
  </article>
}
