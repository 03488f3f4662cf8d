// The drummers round their fire.
import ../player
import ../rules/drums { Drum }
import ../rules/pose { Pose }
import ../rules/weave { Piece }
import ./drummer { Drummer }
import ./scenery { Clearing, Fire }

// The piece only seats the drummers, who take their moves from the player. In the dark, nobody is
// seen to move. A skipper owns up, and everyone looks at them.
pub view Stage(piece: Piece, skipper: Drum? = none, is_dark: Bool = false, on.pick: Drum, ...svg) {
  fn glance_of(drum: Drum) -> Int { ((skipper else drum).count - drum.count).clamp(-1, 1) }

  <svg
    class="stage"
    class.dusk={is_dark}
    viewBox="-400 0 800 450"
    role="img"
    aria-label="{piece.circle.size} drummers {if is_dark { "in the dark" } else { "round a fire" }}"
    ...
  >
    <Clearing/>
    for drum in piece.circle {
      seat = piece.seat(drum)
      <g
        transform="translate({seat * 385.0} {272.0 + 95.0 * seat * seat}) scale({1.02 + 0.2 * seat * seat})"
        role="presentation"
        on.click={on.pick(drum)}
      >
        <Drummer
          drum={drum}
          pose={if is_dark { Pose {} } else { player.pose_of(drum) }}
          glance={glance_of(drum)}
          is_skipper={skipper == drum}
        />
      </g>
    }
    <Fire/>
  </svg>
}
