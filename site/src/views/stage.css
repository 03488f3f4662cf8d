/* The scenery and the drummers take their light from these variables. */
.stage {
  --firelight: 1;
  --flame-size: 1;
  display: block;
  width: 100%;
  height: 100%;
  background: linear-gradient(#0b0a22, #2a1b47 62%);
  user-select: none;
}

.dusk {
  --firelight: 0;
  --flame-size: 0.22;
}
