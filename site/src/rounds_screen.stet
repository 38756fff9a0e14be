// The researchers' table of rounds.
import locale
import extra/data_table { DataTable }
import ../../src/rounds { RoundSummary }
import ./layout { Shell }

view RoundsScreen() at "/rounds" in Shell {
  live summaries = await Server.rounds.list()
  live columns = [
    data_table.column("starts_at", "First slot"),
    data_table.column("place", "Where", cell_class: "wrap"),
    data_table.column("filled", "Slots filled"),
    data_table.column("sent_at", "Sent"),
  ]
  live table = data_table.table(@summaries, summary => summary.id, @columns)

  <title>"Rounds"</title>
  <header>
    <hgroup>
      <h1>"Rounds"</h1>
      <p>"Interviews that were planned together, newest first."</p>
    </hgroup>
    <a class="button primary" href="/rounds/new">"Plan a round"</a>
  </header>
  if @summaries.is_empty() {
    <p class="empty">"No round has been sent yet."</p>
  } else {
    <DataTable table={@table} label="Rounds">
      view cell(summary, field) {
        <RoundCell summary={summary} field={field}/>
      }
    </DataTable>
  }
}

view RoundCell(summary: RoundSummary, field: Str) {
  match field {
    "starts_at" => {
      <a class="row-link" href="/rounds/{summary.id}">
        <strong>{locale.date_time(summary.starts_at)}</strong>
      </a>
    }
    "place" => "{summary.place}"
    "filled" => "{summary.filled} of {summary.slots}"
    else => "{locale.date_time(summary.sent_at)}"
  }
}
