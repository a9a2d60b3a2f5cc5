.bark {
  fill: var(--bark);
  stroke: #2b1c10;
  stroke-width: 0.9;
  stroke-linejoin: round;
  transition: fill 0.4s;
}

.shine,
.flecks,
.underside {
  fill: none;
}

.shine {
  stroke: #fff5;
  stroke-width: 1.8;
  stroke-linecap: round;
  stroke-dasharray: 46 9 17 12 70 8;
  translate: -1px -1.3px;
}

.flecks {
  stroke: #3a220f55;
  stroke-width: 4;
  stroke-dasharray: 1.5 17 1 5 2 29 1 11;
  translate: 0.8px 1px;
}

.leaves {
  fill: #9bd05a;
  stroke: #35591f;
  stroke-linejoin: round;
  scale: 0;
  transition: scale 0.3s;
}

.grip-held .leaves {
  scale: 1;
  transition: scale 0.5s cubic-bezier(0.3, 1.8, 0.5, 1);
}

.underside {
  stroke: #17201f;
  stroke-width: 11;
}
