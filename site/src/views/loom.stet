// The frame round the beat chart, with its heading and its controls.
import ../player

pub view Loom(title: Str, controls: view() = view() {}, children: view()) {
  <section aria-label={title}>
    <header>
      <h2>{title}</h2>
      controls()
      // In a round Space taps, so Enter has to work the switch.
      <label>
        <input
          type="checkbox"
          role="switch"
          checked={player.is_ticking}
          on.change={player.set_ticking(checked)}
          on.keydown.enter={if not event.repeat { player.set_ticking(not player.is_ticking) }}
        />
        "Tick every beat"
      </label>
    </header>
    children()
  </section>
}
