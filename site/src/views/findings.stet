// The end of the night, with the score and what the paired rounds found.
import ../game
import ../player
import ../rules/experiment { Evidence, Finding, evidence_of, left_out }
import ../rules/night { levels }
import ../rules/round { Exposure }
import ../saved
import ./hearth { Hearth }
import ./rounds_table { RoundsTable }

const everyone = levels[levels.size - 1].piece

pub view Findings() {
  live tonight = evidence_of(saved.night)

  <Hearth passage={everyone.whole()} on.pick={player.audition(everyone, value)}>
    <p class="eyebrow">
      "In {levels.size} rounds, you caught {saved.night.caught().with_noun("hole", "holes")} "
      "and named {saved.night.named().with_noun("drum", "drums")}"
    </p>
    <h2 tabindex="-1" autofocus>{headline(@tonight.finding())}</h2>
    <Comparison title="Tonight's pairs" evidence={@tonight}/>
    <LeftOut numbers={left_out(saved.night)}/>
    if saved.evidence != @tonight {
      <Comparison title="All your nights" evidence={saved.evidence}/>
    }
    <button class="primary" on.click={game.new_night()}>"Play another night"</button>
  </Hearth>
  <RoundsTable night={saved.night} on.replay={replay(value)}/>
}

fn replay(number: Int) {
  game.review(number)
  Window.scroll("html", 0, 0)
}

table headline(finding: Finding) -> Str {
  :easier_to_miss(:buried)  => "Buried strokes were easier to miss"
  :easier_to_miss(:exposed) => "Exposed strokes were easier to miss"
  :tie                      => "Exposed or buried, it was all the same to you"
  :too_few                  => "Too few holes were heard to compare"
}

view LeftOut(numbers: [Int]) {
  if numbers.is_empty() { return }
  <p class="hint left-out">
    "Left out of the bars and the pairs: {if numbers.size == 1 { "round" } else { "rounds" }} "
    "{numbers.map(number => "{number}").join(", ")}. "
    "The drums stopped before you'd had two seconds to catch the hole."
  </p>
}

view Comparison(title: Str, evidence: Evidence) {
  <div class="comparison" role="group" aria-label={title}>
    <h3>{title}</h3>
    for exposure in Exposure.all {
      tally = evidence.tally(exposure)
      <span>{exposure.title}</span>
      <div class="bar" class.has-rounds={tally.total() > 0}>
        <div
          class={exposure.name}
          style.width="{100 * Int(tally.missed) / max(tally.total(), 1)}%"
        ></div>
      </div>
      <span class="tally">"{tally.missed} of {tally.total()} missed"</span>
    }
    <p class="hint pairs">
      "{evidence.pairs.total().with_noun("pair", "pairs")} counted. "
      "Only the exposed hole was missed in {evidence.pairs.only_exposed}, "
      "and only the buried one in {evidence.pairs.only_buried}."
    </p>
    if evidence.finding() is :easier_to_miss(_) {
      percent = evidence.luck() * 100.0
      <p class="hint">
        "Luck alone gives a split this wide "
        if percent < 1.0 { "under 1%" } else { "{percent.to_fixed(0)}%" }
        " of the time."
      </p>
    }
  </div>
}
