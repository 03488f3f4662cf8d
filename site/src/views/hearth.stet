// The stage, and beside it the words and buttons for this moment of the game.
import ../player
import ../rules/weave { Passage }
import ./stage { Stage }

pub view Hearth(passage: Passage, is_dark: Bool = false, children: view()) {
  <div class="hearth">
    <Stage passage={passage} now_ms={player.now_ms} is_dark={is_dark}/>
    <div class="panel">children()</div>
  </div>
}
