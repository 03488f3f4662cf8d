// A switch with its label. In a round Space taps, so Enter has to work a switch.
pub view Switch(title: Str, is_on: Bool, on.flip: Bool, ...label) {
  <label ...>
    <input
      type="checkbox"
      role="switch"
      checked={is_on}
      on.change={on.flip(checked)}
      on.keydown.enter={if not event.repeat { on.flip(not is_on) }}
    />
    {title}
  </label>
}
