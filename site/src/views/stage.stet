// The drummers round their fire.
import ../player
import ../rules/drums { Drum }
import ../rules/pose { Pose }
import ../rules/weave { Passage }
import ./drummer { Drummer }
import ./scenery { Clearing, Fire }

// In the dark, nobody is seen to move. If the passage has a hole, everyone looks at who left it.
pub view Stage(passage: Passage, is_dark: Bool, on.pick: Drum) {
  fn glance_of(drum: Drum) -> Int {
    culprit = passage.hole?.drum else return 0
    (culprit.count - drum.count).clamp(-1, 1)
  }

  <svg
    class="stage"
    class.dusk={is_dark}
    viewBox="-400 0 800 450"
    role="img"
    aria-label="{passage.piece.circle.size} drummers {if is_dark { "in the dark" } else { "round a fire" }}"
  >
    <Clearing/>
    for drum in passage.piece.circle {
      seat = passage.piece.seat(drum)
      <g
        transform="translate({seat * 385.0} {272.0 + 95.0 * seat * seat}) scale({1.02 + 0.2 * seat * seat})"
        role="presentation"
        on.click={on.pick(drum)}
      >
        <Drummer
          drum={drum}
          pose={if is_dark { Pose {} } else { player.pose_of(drum) }}
          glance={glance_of(drum)}
          is_culprit={passage.hole?.drum == drum}
        />
      </g>
    }
    <Fire/>
  </svg>
}
