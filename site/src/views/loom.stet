// The frame round the beat chart, with its heading and its controls.
import ../player

pub view Loom(title: Str, controls: view() = view() {}, children: view()) {
  <section aria-label={title}>
    <header>
      <h2>{title}</h2>
      controls()
      <label>
        <input
          type="checkbox"
          role="switch"
          checked={player.is_ticking}
          on.change={player.set_ticking(checked)}
        />
        "Tick every beat"
      </label>
    </header>
    children()
  </section>
}
