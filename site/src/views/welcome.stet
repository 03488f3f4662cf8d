// The first screen, where the whole circle plays with nothing left out.
import icons { Icon }
import widgets/dialog
import ../game
import ../player
import ../rules/drums { Drum }
import ../rules/weave { Piece }
import ../saved
import ./chart { Chart }
import ./hearth { Hearth }
import ./loom { Loom }

// It ends on the first beat that 2, 3, 5 and 7 all share.
const jam = Piece { circle: Drum.all, beats: 210, beat_ms: 240 }

pub view Welcome() {
  <Hearth piece={jam} on.pick={player.audition(jam, value)}>
    <h2>"Five drummers, five primes," <br/> "one missing stroke."</h2>
    <p>
      "Each keeps their own count: every second beat, every third, every fifth. When the fire burns low, one of them leaves a stroke out."
    </p>
    <p><strong>"Tap when you hear the hole, and say who left it."</strong></p>
    <p class="hint">"Eleven short rounds. Turn your sound on."</p>
    if saved.night.outcomes.is_empty() {
      <button class="primary" on.click={game.go_on()}>"Play"</button>
    } else {
      <div class="resume">
        <button class="primary" on.click={game.go_on()}>"Carry on"</button>
        <button on.click={ask_to_start_over()}>"Start over"</button>
      </div>
    }
    <button on.click={game.practise()}>"Practise"</button>
    <button on.click={if player.is_playing { player.stop() } else { player.play(jam.whole()) }}>
      <Icon name={if player.is_playing { icons.square } else { icons.play }}/>
      if player.is_playing { "Stop" } else { "Hear the circle" }
    </button>
  </Hearth>
  <Loom title="The weave"><Chart charted={jam.whole()} now_ms={player.now_ms} is_spread/></Loom>
}

action ask_to_start_over() {
  skip if running

  rounds = saved.night.outcomes.size.with_noun("round and its replay", "rounds and their replays")
  is_sure = await dialog.confirm(
    "Start the night over?",
    detail: "Tonight's score, {rounds} will be lost. Your totals and your record are kept.",
    accept: "Drop my night",
    decline: "Keep my night",
    is_destructive: true,
  )
  if is_sure { game.new_night() }
}
