// The night's progress. Each round is a bead, with one half for the tap and one for the name.
import ../rules/night { Night, levels }
import ../rules/outcome { Outcome }

pub view Scoreboard(night: Night) {
  <div class="scoreboard">
    <div
      class="rounds"
      role="img"
      aria-label="{night.outcomes.size} of {levels.size} rounds played"
    >
      for at in 0..levels.size {
        outcome: read Outcome? = night.outcomes.get(at)
        <span
          class.next={at == night.outcomes.size}
          class.played={outcome is not none}
          class.caught={outcome?.is_caught() else false}
          class.named={outcome?.is_named() else false}
        ></span>
      }
    </div>
    <p><b>"{night.caught()}"</b>" caught · "<b>"{night.named()}"</b>" named"</p>
  </div>
}
