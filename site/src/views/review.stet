// The answer to a round.
import ../game
import ../rules/outcome { Outcome }
import ./hearth { Hearth }

pub view Review(number: Int, outcome: Outcome) {
  round = outcome.round

  <Hearth passage={round.piece.whole(gap: round.gap)}>
    <p class="eyebrow">"Round {number} · {round.exposure().title} stroke"</p>
    <h2>"The {round.gap.drum.name} skipped beat {round.gap.beat}"</h2>
    <button class="primary" on.click={game.go_on()}>"Next round"</button>
  </Hearth>
}
