// What a night and the practice room both say of a round that was thrown away.
pub view StoppedNotice() {
  <p>"That round was stopped, so it doesn't count. The hole will be drawn afresh."</p>
}
