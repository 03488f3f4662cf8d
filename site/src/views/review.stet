// The answer to a round, and its replay on the beat chart.
import icons { Icon }
import ../game { Occasion }
import ../player
import ../rules/drums { Stroke }
import ../rules/outcome { Outcome }
import ../rules/verdict
import ../rules/weave { Passage }
import ../saved
import ./chart { Chart }
import ./hearth { Frame, Panel }
import ./loom { Loom }
import ./marks { CatchWindow, TapMark }
import ./stage { Stage }

pub view Review(occasion: Occasion, outcome: Outcome) {
  // Whether the latest thing to be played was "Mended".
  var is_mended = false

  // The chart's ring and the drummers' looks point to this. It's gone while "Mended" is playing.
  live marked_hole: Stroke? = if @is_mended and player.is_playing {
    none
  } else {
    outcome.round.hole
  }

  live charted = outcome.round.piece.whole(hole: @marked_hole)

  // The last screen may have been scrolled, and a short window has no room for the stage.
  task bring_into_view {
    Window.scroll("html", 0, 0)
    Window.scroll_into_view("who-skipped")
  }

  fn play(passage: Passage, mended: Bool = false) {
    @is_mended = mended
    player.play(passage)
  }

  round = outcome.round

  <div class="review">
    <Frame class="answer">
      <Stage
        class="drummers"
        piece={round.piece}
        skipper={@marked_hole?.drum}
        on.pick={play(round.piece.first_stroke(value))}
      />
      <Panel class="words">
        <p class="eyebrow">
          if occasion is :night(number) { "Round {number}" } else { "Practice" }
          " · {round.kind().title} stroke"
        </p>
        // The focus goes here, so that a late press of Space doesn't skip the answer.
        <h2 id="who-skipped" tabindex="-1" autofocus>
          "The {round.hole.drum.name} skipped beat {round.hole.beat}"
        </h2>
        <p class="cover">{verdict.about_cover(round)}</p>
        <ul>
          <Point is_won={outcome.is_caught()} text={verdict.about_tap(outcome)}/>
          <Point is_won={outcome.is_named()} text={verdict.about_name(outcome)}/>
        </ul>
        if not outcome.is_conclusive() {
          <p class="hint unrecorded">
            "This round isn't in your record, since you didn't have two seconds to catch the hole."
          </p>
        }
        <div class="onward">
          if occasion == :practice {
            <button class="primary" on.click={game.start_round()}>"Another round"</button>
            <button on.click={game.practise()}>"Settings"</button>
          } else {
            <button class="primary" on.click={game.go_on()}>
              if saved.night.level() is none { "See the findings" } else { "Next round" }
            </button>
            <button on.click={game.practise_circle_of(round)}>"Practise this circle"</button>
          }
        </div>
      </Panel>
    </Frame>
    <Loom class="replay" title="Replay">
      view controls() {
        <button on.click={play(round.close_up())}><Icon name={icons.play}/>"The hole"</button>
        <button on.click={play(Passage { ..round.close_up(), hole: none }, mended: true)}>
          <Icon name={icons.play}/>"Mended"
        </button>
        <button on.click={play(round.piece.whole(hole: round.hole))}>
          <Icon name={icons.play}/>"From the top"
        </button>
        <button disabled={not player.is_playing} on.click={player.stop()}>
          <Icon name={icons.square}/>"Stop"
        </button>
      }
      <Chart charted={@charted} now_ms={player.now_ms} is_spread center={round.hole.beat}>
        <CatchWindow round={round}/>
        if outcome.tap_ms is some(ms) { <TapMark piece={round.piece} ms={ms}/> }
      </Chart>
    </Loom>
  </div>
}

view Point(is_won: Bool, text: Str) {
  <li class.won={is_won}>
    <Icon name={if is_won { icons.circle_check } else { icons.circle_x }}/><span>{text}</span>
  </li>
}
