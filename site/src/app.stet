import site
import ./game
import ./player
import ./sound/speaker { Speaker }
import ./sound/web_audio { WebAudio }
import ./views/review { Review }
import ./views/round_screens { Playing, Ready }
import ./views/welcome { Welcome }

const config = site.Config { base: "./" }

with Speaker = WebAudio {}

view Page() {
  <main class="dark">
    <h1>"The Drummer Who Skipped"</h1>
    if player.has_no_sound {
      <p class="alert danger" role="alert">
        "This browser can't make sound, and the game is played by ear."
      </p>
    }
    match game.phase {
      :welcome => <Welcome/>
      :ready(level, was_stopped) => <Ready level={level} was_stopped={was_stopped}/>
      :playing(listening) => <Playing listening={listening}/>
      :review(number, outcome) => <Review number={number} outcome={outcome}/>
    }
  </main>
}
