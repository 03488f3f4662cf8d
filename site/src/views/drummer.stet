// One drummer, drawn with the foot of their drum at the origin.
import ../rules/drums { Drum }
import ../rules/pose { Pose }

// `glance` is -1 to look left, and 1 to look right.
pub view Drummer(drum: Drum, pose: Pose, glance: Int, is_skipper: Bool) {
  live nod = 3.0 * pose.flash - 122.0

  <g class="drummer drum-{drum.name}">
    <g class="lit">
      <ellipse class="shadow" rx="60" ry="10"/>
      <rect class="legs" x="-54" y="-26" width="108" height="24" rx="12"/>
      <path class="shirt" d="M-36 -18L-32 -80Q-30 -98 0 -98Q30 -98 32 -80L36 -18z"/>
      <path class="trim" d="M-30 -76l7.5 -7l7.5 7l7.5 -7l7.5 7l7.5 -7l7.5 7l7.5 -7l7.5 7"/>
      <g transform="translate(0 {@nod})"><Head drum={drum} is_skipper={is_skipper}/></g>
      <g transform="scale({1.0 + 0.06 * pose.flash} {1.0 - 0.04 * pose.flash})">
        <Instrument drum={drum}/>
      </g>
      <g transform="scale(-1 1)"><Arm lift={pose.left}/></g>
      <Arm lift={pose.right}/>
    </g>
    <g transform="translate(0 {@nod})"><Eyes glance={glance}/></g>
    <ellipse
      class="ripple"
      cy="-52"
      rx={78.0 - 46.0 * pose.flash}
      ry={26.0 - 17.0 * pose.flash}
      opacity={pose.flash}
    />
    <Beads count={drum.count} counted={pose.counted}/>
    <text class="name" y="32"><tspan class="count">"{drum.count}"</tspan>" {drum.title}"</text>
    if is_skipper {
      <g class="bubble" transform="translate(0 -204)">
        <path d="M-24 -16h48a15 15 0 0 1 0 30h-16l-8 9l-8 -9h-16a15 15 0 0 1 0 -30"/>
        <text y="5">"Oops."</text>
      </g>
    }
  </g>
}

table hair(drum: Drum) -> Literal {
  :bass   => "M-24 -6C-26 -36 26 -36 24 -6Q0 -18 -24 -6M-23 4Q-22 32 0 32Q22 32 23 4Q14 20 0 19Q-14 20 -23 4"
  :conga  => "M-22 10C-52 -8 -28 -40 0 -38C28 -40 52 -8 22 10C24 -22 -24 -22 -22 10"
  :block  => "M-24 0C-28 -32 28 -32 24 0Q16 -12 4 -17Q-10 -8 -24 0M0 -40a9 9 0 1 0 0.1 0"
  :bell   => "M-29 26C-34 -10 -24 -27 0 -27C24 -27 34 -10 29 26H19Q24 0 17 -11H-17Q-24 0 -19 26"
  :cymbal => "M-24 -2L-27 -22L-17 -20L-14 -33L-5 -25L3 -37L9 -25L20 -30L19 -19L28 -18L24 -2Q12 -16 0 -14Q-12 -16 -24 -2"
}

view Head(drum: Drum, is_skipper: Bool) {
  <g>
    <circle class="skin" r="23"/>
    <path class="hair" d={hair(drum)}/>
    <path class="mouth" d={if is_skipper { "M-7 13q3.5 -4 7 0t7 0" } else { "M-6 11q6 6 12 0" }}/>
  </g>
}

view Eyes(glance: Int) {
  <g class="eyes">
    for x in [-9, 9] {
      <ellipse cx={x} rx="5.5" ry="6" fill="#fff8ea"/>
      <circle cx={x + 2 * glance} cy="0.5" r="3" fill="#1a1020"/>
    }
  </g>
}

view Arm(lift: F64) {
  (x, y) = (16.0 + 34.0 * lift, -58.0 - 54.0 * lift)

  <g>
    <path class="sleeve" d="M29 -86Q{58.0 + 4.0 * lift} {-62.0 - 14.0 * lift} {x} {y}"/>
    <circle class="skin" cx={x} cy={y} r="8"/>
  </g>
}

view Instrument(drum: Drum) {
  <g>
    match drum {
      :bass => {
        <path class="wood" d="M-42 -48Q-48 -20 -38 0Q0 12 38 0Q48 -20 42 -48z"/>
        <path class="rope" d="M-41 -44L-31 0L-21 -39L-10 4L0 -37L10 4L21 -39L31 0L41 -44"/>
        <ellipse class="hide" cy="-48" rx="42" ry="11"/>
      }
      :conga => {
        <path class="wood" d="M-25 -53Q-33 -30 -16 3Q0 8 16 3Q33 -30 25 -53z"/>
        <path class="rope" d="M-27 -38Q0 -28 27 -38M-20 -8Q0 -1 20 -8"/>
        <ellipse class="hide" cy="-53" rx="25" ry="7"/>
      }
      :block => {
        <Stand/>
        <rect class="pale-wood" x="-30" y="-54" width="60" height="25" rx="5"/>
        <rect class="hollow" x="-22" y="-45" width="44" height="5" rx="2.5"/>
      }
      :bell => {
        <Stand/>
        <path
          class="brass"
          d="M-27 -20Q-18 -28 -17 -44Q-15 -60 0 -60Q15 -60 17 -44Q18 -28 27 -20z"
        />
        <ellipse class="hollow" cy="-20" rx="26" ry="4"/>
        <circle class="brass" cy="-17" r="5"/>
      }
      :cymbal => {
        <Stand/>
        <ellipse class="brass" cy="-47" rx="45" ry="10"/>
        <ellipse class="groove" cy="-48" rx="28" ry="5"/>
        <path class="brass" d="M-9 -49a9 8 0 0 1 18 0z"/>
      }
    }
  </g>
}

view Stand() { <path class="stand" d="M0 -40V-12L-17 4M0 -12L17 4"/> }

// A bead for each beat of the drummer's count, in an arc over their head.
view Beads(count: Int, counted: Int) {
  <g class="beads" transform="translate(0 -122)">
    for bead in 1..=count {
      <circle
        class.counted={bead <= counted}
        transform="rotate({7 * (2 * bead - count - 1)})"
        cy="-51"
        r="4"
      />
    }
  </g>
}
