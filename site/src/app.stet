import site
import ./player
import ./rules/drums { Drum }
import ./rules/weave { Piece }
import ./sound/speaker { Speaker }
import ./sound/web_audio { WebAudio }
import ./views/stage { Stage }

const config = site.Config { base: "./" }

with Speaker = WebAudio {}

const jam = Piece { circle: Drum.all, beats: 210, beat_ms: 240 }

view Page() {
  <main class="dark">
    <h1>"The Drummer Who Skipped"</h1>
    <div class="hearth">
      <Stage passage={jam.whole()} now_ms={player.now_ms} is_dark={false}/>
      <button on.click={if player.is_playing { player.stop() } else { player.play(jam.whole()) }}>
        if player.is_playing { "Stop" } else { "Hear the circle" }
      </button>
    </div>
  </main>
}
