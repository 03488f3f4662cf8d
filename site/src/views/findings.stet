// The end of the night, with the score and what the paired rounds found.
import ../game
import ../player
import ../rules/experiment { Totals, Finding, totals_of, left_out }
import ../rules/night { levels }
import ../rules/round { Kind }
import ../saved
import ./hearth { Hearth }
import ./record_tables { RecordTables }
import ./rounds_table { RoundsTable }

const everyone = levels[levels.size - 1].piece

pub view Findings() {
  live tonight = totals_of(saved.night)

  <Hearth piece={everyone} on.pick={player.audition(everyone, value)}>
    view aside() { <RecordTables/> }
    <p class="eyebrow">
      "In {levels.size} rounds, you caught {saved.night.caught().with_noun("hole", "holes")} "
      "and named {saved.night.named().with_noun("drum", "drums")}"
    </p>
    <h2 tabindex="-1" autofocus>{headline(saved.totals.pairs.finding())}</h2>
    <p class="hint">"That goes by all your nights. A kind is only named if luck is 5% or less."</p>
    <Comparison title="Tonight's pairs" totals={@tonight}/>
    <LeftOut numbers={left_out(saved.night)}/>
    if saved.totals != @tonight {
      <Comparison title="All your nights" totals={saved.totals}/>
    }
    <button class="primary" on.click={game.play_another_night()}>"Play another night"</button>
    <button on.click={game.practise()}>"Practise"</button>
  </Hearth>
  <RoundsTable night={saved.night} on.replay={game.review(value)}/>
}

table headline(finding: Finding) -> Str {
  :easier_to_miss(:buried)  => "Buried strokes were easier to miss"
  :easier_to_miss(:exposed) => "Exposed strokes were easier to miss"
  :unclear                  => "No clear difference yet"
  :too_few                  => "Too few holes were heard to compare"
}

view LeftOut(numbers: [Int]) {
  if numbers.is_empty() { return }
  <p class="hint left-out">
    "Left out of the bars and the pairs: {if numbers.size == 1 { "round" } else { "rounds" }} "
    "{numbers.map(number => "{number}").join(", ")}. "
    "The drums stopped before you'd had two seconds to catch the hole."
  </p>
}

view Comparison(title: Str, totals: Totals) {
  <div class="comparison" role="group" aria-label={title}>
    <h3>{title}</h3>
    for kind in Kind.all {
      tally = totals.tally(kind)
      <span>{kind.title}</span>
      <div class="bar" class.has-rounds={tally.total() > 0}>
        <div
          class={kind.name}
          style.width="{100 * Int(tally.missed) / max(tally.total(), 1)}%"
        ></div>
      </div>
      <span class="tally">"{tally.missed} of {tally.total()} missed"</span>
    }
    <p class="hint">
      "{totals.pairs.total().with_noun("pair", "pairs")} counted. "
      "Only the exposed hole was missed in {totals.pairs.only_exposed}, "
      "and only the buried one in {totals.pairs.only_buried}."
    </p>
    if totals.pairs.only_exposed != totals.pairs.only_buried {
      <p class="hint">
        "Luck alone gives a split this wide {totals.pairs.luck().figure()} of the time."
      </p>
    }
  </div>
}
