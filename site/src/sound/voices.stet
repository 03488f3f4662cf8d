// The sound of each drum, made sample by sample from a few fading sine waves and a burst of noise.
import math { tau }
import random
import ../rules/drums { Drum }

pub const sample_rate = 44_100

// One way in which a drum rings. `fade` is the seconds that it takes to fall to about a third.
data Mode { hertz: F64, level: F64, fade: F64 }

data Voice {
  modes: List<Mode>,
  bend: F64 = 0.0,  // A struck skin starts sharp by this fraction, and sags to its pitch.
  noise: F64,
  noise_fade: F64,
  peak: F64,
  length_ms: Size,
}

fn mode(hertz: F64, level: F64, fade: F64) -> Mode { Mode { hertz, level, fade } }

// Each drum has a register to itself, so that it can be picked out from under the others.
fn voice_of(drum: Drum) -> Voice {
  match drum {
    // The upper modes carry the bass on a phone's speaker, which can't play the lowest.
    :bass => Voice {
      modes: [
        mode(82.4, 1.0, 0.11), mode(165.0, 0.6, 0.08), mode(247.0, 0.4, 0.05),
        mode(540.0, 0.3, 0.02),
      ],
      bend: 0.8,
      noise: 0.08,
      noise_fade: 0.004,
      peak: 0.42,
      length_ms: 400,
    }
    :conga => Voice {
      modes: [mode(330.0, 1.0, 0.085), mode(495.0, 0.3, 0.045), mode(702.0, 0.2, 0.025)],
      bend: 0.12,
      noise: 0.2,
      noise_fade: 0.006,
      peak: 0.28,
      length_ms: 400,
    }
    :block => Voice {
      modes: [mode(988.0, 1.0, 0.03), mode(2590.0, 0.3, 0.01)],
      noise: 0.2,
      noise_fade: 0.002,
      peak: 0.26,
      length_ms: 200,
    }
    :bell => Voice {
      modes: [mode(1480.0, 1.0, 0.16), mode(2228.0, 0.6, 0.11), mode(3611.0, 0.35, 0.06)],
      noise: 0.2,
      noise_fade: 0.002,
      peak: 0.14,
      length_ms: 700,
    }
    :cymbal => Voice {
      modes: [mode(4130.0, 0.12, 0.12), mode(5470.0, 0.12, 0.1), mode(7310.0, 0.1, 0.08)],
      noise: 1.0,
      noise_fade: 0.11,
      peak: 0.16,
      length_ms: 550,
    }
  }
}

pub fn stroke(drum: Drum) -> List<F32> { render(voice_of(drum)) }

// The faint click that counts a piece in.
pub fn tick() -> List<F32> {
  render(Voice {
    modes: [mode(3000.0, 1.0, 0.003)],
    noise: 0.5,
    noise_fade: 0.002,
    peak: 0.06,
    length_ms: 30,
  })
}

fn render(voice: Voice) -> List<F32> {
  count = voice.length_ms * sample_rate / 1000
  noise = hiss(count)
  wave = List.filled_by(count, at => voice.sample(F64(at) / F64(sample_rate), noise[at]))
  loudest = wave.map(sample => sample.abs()).max() else return []
  wave.map(sample => F32(sample * voice.peak / loudest))
}

fn Voice.sample(self, seconds: F64, hiss: F64) -> F64 {
  sag = 0.018
  bent_seconds = seconds + @bend * sag * (1.0 - decay(seconds, sag))
  ring =
    @modes.sum(it => it.level * decay(seconds, it.fade) * (tau * it.hertz * bent_seconds).sin())

  // Both ends are eased to nothing, since a wave that's cut off clicks.
  attack = min(seconds / 0.0008, 1.0)
  release = min(3.0 * (1.0 - seconds * 1000.0 / F64(@length_ms)), 1.0)
  (ring + @noise * hiss * decay(seconds, @noise_fade)) * attack * release
}

fn decay(seconds: F64, fade: F64) -> F64 { (-seconds / fade).exp() }

// Noise with its low end taken out, by subtracting each random sample from the next.
fn hiss(count: Size) -> List<F64> {
  var rng = random.new(1)
  white = List.filled_by(count + 1, _ => rng.float())
  List.filled_by(count, at => white[at + 1] - white[at])
}
