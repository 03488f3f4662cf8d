// The page's one way to make a sound. Tests put a fake here, and listen to what it's given.
import ../rules/cues { Cue, Sound }

pub port Speaker {
  // Replaces whatever is playing, with the cues' clock set to `from_ms`. It gives false if this
  // browser can't make sound.
  play(cues: [Cue], from_ms: Int) -> Bool
  stop()

  // The time on the cues' clock that's reaching the listener's ears now.
  position_ms() -> Int

  // Silences just these sounds, until it's called again.
  mute(sounds: [Sound])
}
