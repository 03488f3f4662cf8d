import site
import ./sound/speaker { Speaker }
import ./sound/web_audio { WebAudio }
import ./views/welcome { Welcome }

const config = site.Config { base: "./" }

with Speaker = WebAudio {}

view Page() {
  <main class="dark">
    <h1>"The Drummer Who Skipped"</h1>
    <Welcome/>
  </main>
}
