// The frame round the beat chart, with its heading and its controls.
import ../player
import ./switch { Switch }

pub view Loom(title: Str, controls: view() = view() {}, children: view(), ...section) {
  <section aria-label={title} ...>
    <header>
      <h2>{title}</h2>
      controls()
      <Switch
        class="tick"
        title="Tick every beat"
        is_on={player.is_ticking}
        on.flip={player.set_ticking(value)}
      />
    </header>
    children()
  </section>
}
