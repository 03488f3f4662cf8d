// The screens of a round before it's answered. Neither of them is given the hole.
import icons { Icon }
import ../game
import ../player
import ../rules/listening { Listening }
import ../rules/night { Level, levels }
import ../saved
import ./drum_buttons { DrumButtons }
import ./hearth { Hearth }
import ./opening_chart { OpeningChart }
import ./stopped_notice { StoppedNotice }

pub view Ready(level: Level, was_stopped: Bool) {
  <Hearth piece={level.piece} on.pick={player.audition(level.piece, value)}>
    <p class="eyebrow">
      "Round {saved.night.outcomes.size + 1} of {levels.size} · "
      if level.plan is :warm_up(_) { "Warm-up" } else { "Exposed or buried?" }
    </p>
    <h2>{level.title}</h2>
    if was_stopped { <StoppedNotice/> } else { <p>{level.intro}</p> }
    <p class="hint">"Try each drum, so that you'll know its voice."</p>
    <DrumButtons
      circle={level.piece.circle}
      verb="Hear"
      on.pick={player.audition(level.piece, value)}
    />
    <button class="primary" autofocus on.click={game.start_round()}>
      <Icon name={icons.play}/>"Start the drums"
    </button>
  </Hearth>
  <OpeningChart piece={level.piece} now_ms={none} tap_ms={none}/>
}

pub view Playing(listening: Listening) {
  <Hearth piece={listening.piece} is_dark={listening.is_dark()} on.pick={game.answer(value)}>
    (heading, hint) = prompt(listening)
    <div class="prompt" role="status"><h2>{heading}</h2><p class="hint">{hint}</p></div>
    <TapPad listening={listening}/>
    <Answers listening={listening}/>
  </Hearth>
  <OpeningChart piece={listening.piece} now_ms={listening.now_ms} tap_ms={listening.tap_ms}/>
}

fn prompt(listening: Listening) -> (Literal, Literal) {
  if listening.is_over() {
    ("Who skipped?", "The drums have stopped. Name one, even if it's a guess.")
  } else if listening.tap_ms is not none {
    ("Who skipped?", "Name the drum. False alarm? Just tap again.")
  } else if listening.is_dark() {
    ("Ears only now", "Somebody will leave out one stroke.")
  } else {
    ("Learn the weave", "Nobody skips while the fire is high.")
  }
}

// A pointer taps as it comes down, as on a drum. A click that no pointer made is from a key or a
// screen reader.
view TapPad(listening: Listening) {
  <button
    class="pad"
    class.armed={listening.can_tap()}
    aria-label="I heard a hole"
    autofocus
    on.pointerdown={game.tap()}
    on.click={if event.click_count == 0 { game.tap() }}
  >
    <b>"I heard a hole"</b>
    if listening.tap_ms is some(ms) {
      <small class="marked" key={ms}>"Marked at beat {listening.piece.beat_at(ms)}"</small>
    } else if listening.is_over() {
      <small>"You didn't tap"</small>
    } else if listening.can_tap() {
      <small>"Tap here" <span class="wide-only">", or press Space"</span></small>
    } else if listening.is_dark() {
      <small>"Wait for the first beat"</small>
    } else {
      <small>"Wait for the dark"</small>
    }
  </button>
}

// Someone who has tabbed to one of these means Space to press it, and not to move their tap. So
// a pointer mustn't give them the focus.
view Answers(listening: Listening) {
  <div
    class="answers"
    on.keydown={if event.key == " " { event.stop_propagation() }}
    on.mousedown={event.prevent_default()}
  >
    <DrumButtons
      circle={listening.piece.circle}
      verb="Name"
      is_disabled={not listening.can_answer()}
      on.pick={game.answer(value)}
    />
    if listening.can_answer() {
      <button class="quiet" on.click={game.answer(none)}>"I can't tell who"</button>
    } else {
      <button class="quiet" on.click={game.stop_round()}>"Stop this round"</button>
    }
  </div>
}
