// The record, as a table for each kind of hole.
import fields
import extra/data_table { column }
import widgets/dialog
import ../rules/drums { Drum }
import ../rules/record { Record }
import ../rules/round { Kind }
import ../saved

pub view RecordTables() {
  live is_empty = saved.record == Record {}

  // The tabindex takes the focus when the button goes.
  <section class="record" aria-label="Your record" tabindex="-1">
    <header>
      <h3>"Your record"</h3>
      if not @is_empty {
        <button class="quiet" on.click={ask_to_clear()}>"Clear the record"</button>
      }
    </header>
    if @is_empty {
      <p>"No rounds yet. As you play, this will show whose holes you catch, and whose you miss."</p>
    } else {
      for kind in Kind.all { <KindTable record={saved.record} kind={kind}/> }
    }
  </section>
}

action ask_to_clear() {
  skip if running

  is_sure = await dialog.confirm(
    "Clear your record?",
    detail: "Every drum goes back to no rounds. Nothing else is cleared.",
    accept: "Clear it",
    decline: "Keep it",
    is_destructive: true,
  )
  if is_sure { saved.clear_record() }
}

data Line { drum: Drum, rounds: Int, caught: Int, named: Int }

Line is fields.Fields

view KindTable(record: Record, kind: Kind) {
  live lines = Drum.all.map(drum => {
    score = record.score(drum, kind)
    Line { drum, rounds: score.rounds, caught: score.caught, named: score.named }
  })

  live columns = [
    column("drum", kind.title, sortable: false),
    column("rounds", "Rounds", sortable: false, numeric: true),
    column("caught", "Caught", sortable: false, numeric: true),
    column("named", "Named", sortable: false, numeric: true),
  ]
  live table = data_table.table(@lines, line => line.drum.name, @columns)

  <data_table.Table table={@table} label="{kind.title} holes" cards={false}>
    view cell(line, field) {
      if field == "drum" {
        <span class="skipper drum-{line.drum.name}">{line.drum.title}</span>
      } else {
        "{@table.cell_text(line, field)}"
      }
    }
  </data_table.Table>
}
