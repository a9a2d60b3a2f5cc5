#board {
  display: block;
  width: 100%;
  overflow: visible;
  outline: none;
  user-select: none;
  touch-action: none;
}

.ring {
  fill: #fff8dc12;
  stroke: #fff8dcb0;
  stroke-width: 2.5;
  stroke-dasharray: 2 9;
  stroke-linecap: round;
}

.glow {
  fill: none;
  stroke: #bff3ff55;
  stroke-width: 26;
  stroke-linecap: round;
}

.halo {
  fill: none;
  stroke: white;
  stroke-width: 2.5;
}

.handle {
  fill: #e4f9ff;
  stroke: #22333b;
  stroke-width: 2;
  stroke-linecap: round;
  stroke-linejoin: round;
}
