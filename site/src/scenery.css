.ground-shadow {
  fill: #1d2b1433;
}

.door {
  fill: #4a6872;
  stroke: #86a9ae;
  stroke-width: 10;
  stroke-linejoin: round;
}

.rib {
  fill: #ffffff07;
  stroke: #00000017;
  stroke-width: 2;
}

.wall,
.wall-shine,
.wall-shadow {
  fill: none;
  stroke-linejoin: round;
}

.wall {
  stroke: #759ba2;
  stroke-width: 20;
  stroke-linecap: round;
}

.wall-shine {
  stroke: #c3dadb;
  stroke-width: 3;
  stroke-linecap: round;
}

.wall-shadow {
  stroke: #0003;
  stroke-width: 24;
}

.hinge {
  fill: #c9d4d2;
  stroke: #526a6e;
  stroke-width: 2;
}

.flag {
  fill: #d4452f;
  stroke: #932a1b;
  stroke-width: 2;
  stroke-linejoin: round;
}

.letter {
  opacity: 0.28;
}

.ivy {
  stroke: #dcebc077;
  stroke-width: 1.2;
}

.note {
  fill: #33456b;
  font: italic 19px var(--font-heading);
  text-anchor: middle;
}
