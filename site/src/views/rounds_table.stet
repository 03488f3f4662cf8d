// Every round of a night, each of which can be replayed.
import fields
import icons { Icon }
import extra/data_table { column }
import ../rules/experiment { left_out }
import ../rules/night { Night }
import ../rules/outcome { Outcome }
import ../rules/verdict { seconds }

data Line { number: Int, counts: Text, skipped: Text, stroke: Text, tap: Text, name: Text }

Line is fields.Fields

fn line_for(night: Night, number: Int) -> Line {
  outcome = night.outcomes[number - 1]
  round = outcome.round
  Line {
    number,
    counts: round.piece.circle.map(drum => "{drum.count}").join(" · "),
    skipped: "{round.hole.drum.title}, beat {round.hole.beat}",
    stroke: round.kind().title
      + (if outcome.reached_hole() { "" } else { ", not reached" })
      + (if left_out(night).has(number) { ", left out" } else { "" }),
    tap: match outcome.timing() {
      :caught(ms) => "Caught in {seconds(ms)}"
      :early(ms) => "Early by {seconds(ms)}"
      :late(ms) => "Late, after {seconds(ms)}"
      :no_tap => "No tap"
    },
    name: outcome.named?.title else "Nobody",
  }
}

pub view RoundsTable(night: Night, on.replay: Int) {
  live lines = List.filled_by(night.outcomes.size, at => line_for(night, at + 1))
  live columns = [
    column("number", "Round"),
    column("counts", "Counts", sortable: false),
    column("skipped", "Who skipped"),
    column("stroke", "Stroke"),
    column("tap", "Your tap"),
    column("name", "You named"),
  ]
  live table = data_table.table(@lines, line => "{line.number}", @columns, default_sort: "number")

  <section>
    <data_table.Table table={@table} label="Tonight's rounds">
      view cell(line, field) {
        outcome = night.outcomes.get(line.number - 1) else return
        match field {
          "number" => {
            <button aria-label="Replay round {line.number}" on.click={on.replay(line.number)}>
              <Icon name={icons.play}/>"{line.number}"
            </button>
          }
          "skipped" => <span class="skipper drum-{outcome.round.hole.drum.name}">
            {line.skipped}
          </span>
          "tap" => <Marked is_won={outcome.is_caught()} text={line.tap}/>
          "name" => <Marked is_won={outcome.is_named()} text={line.name}/>
          else => "{@table.cell_text(line, field)}"
        }
      }
    </data_table.Table>
  </section>
}

view Marked(is_won: Bool, text: Str) {
  <span class="marked" class.won={is_won}>
    <Icon name={if is_won { icons.check } else { icons.x }}/>{text}
  </span>
}
