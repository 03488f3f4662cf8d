import site
import widgets/dialog
import ./double_press
import ./game
import ./keys
import ./player
import ./rules/cues
import ./rules/night { Night }
import ./rules/pose
import ./rules/practice { Settings }
import ./rules/secret { Secret }
import ./saved
import ./sound/speaker { Speaker }
import ./sound/web_audio { WebAudio }
import ./views/findings { Findings }
import ./views/practice_room { PracticeRoom }
import ./views/review { Review }
import ./views/round_screens { Playing, Ready }
import ./views/scoreboard { Scoreboard }
import ./views/welcome { Welcome }

const config = site.Config { base: "./" }

with Speaker = WebAudio {}

// Whatever is pressed, the speaker gets a list that `cues` made, whole and from its start.
claim before Speaker.play(list, from_ms) {
  any cues.cues(passage) returned made {
    identical(list, made) and from_ms == cues.start_ms(passage)
  }
}

claim never uses Speaker.play except [player.play_acting]

// No screen can have the drummers act out a passage of its own.
claim never uses pose.pose_at except [player.pose_of]

// A round is dealt as it starts, and then stays shut until it's answered. No view, live value or
// task can look inside it by any other route.
claim never uses Night.deal except [game.start_round]
claim never uses Settings.deal except [game.start_round]
claim never uses Secret.open except [game.answer]

// Only an answer adds to the totals or the record, so a replay or a reload can't count a round
// again.
claim never uses saved.add_to_night_and_totals except [game.answer]
claim never uses saved.add_to_record except [game.answer]

// The record only gets a round that an answer has judged.
claim before saved.add_to_record(added) {
  any Secret.open(_, _, _) returned opened { identical(added, opened) }
}

// Practice never reaches the night, or the totals of its findings.
claim before saved.add_to_night_and_totals(_) { game.phase is :playing(_, :night(_)) }
claim never uses saved.forget_night except [game.new_night]

claim never uses saved.set_settings except [game.choose]

// A night is only dropped after a yes, or from its findings, when it's over.
claim before saved.forget_night() { dialog.confirm returned true or game.phase is :findings }

// The record is only cleared after a yes.
claim before saved.clear_record() { dialog.confirm returned true }

view Page() {
  // The pace slider needs every lift, to tell a double press that began on the screen before it.
  <main class="dark" on.keydown={keys.press(event)} on.pointerup={double_press.note_lift(event)}>
    <header>
      <h1>
        <button class="plain" on.click={game.go_home()}>
          "The Drummer Who Skip" <span class="skipped">"p"</span> "ed"
        </button>
      </h1>
      if game.phase is not :welcome and not game.is_practising { <Scoreboard night={saved.night}/> }
    </header>
    if player.has_no_sound {
      <p class="alert danger" role="alert">
        "This browser can't make sound, and the game is played by ear."
      </p>
    }
    match game.phase {
      :welcome => <Welcome/>
      :ready(level, was_stopped) => <Ready level={level} was_stopped={was_stopped}/>
      :practice_room(was_stopped) => <PracticeRoom was_stopped={was_stopped}/>
      :playing(listening, _) => <Playing listening={listening}/>
      :review(occasion, outcome) => <Review occasion={occasion} outcome={outcome}/>
      :findings => <Findings/>
    }
    <dialog.ConfirmDialog/>
  </main>
}
