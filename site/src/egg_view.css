.moss {
  animation: appear 0.4s both;
}

.bare,
.wide-hole {
  fill: #e2503c70;
  animation: appear 0.4s both;
}

.gauge {
  fill: none;
  stroke: #ffe1d8;
  stroke-width: 2;
  stroke-dasharray: 6 5;
}

.laid {
  animation: lay 0.6s both;
}

.rolling {
  animation: roll 0.7s 0.6s ease-in-out both;
}

.dropping {
  animation: lay 0.6s, drop 0.5s 1.3s ease-in forwards;
}

.splat {
  animation: splat 0.2s 1.75s both;
}

@keyframes appear {
  from { opacity: 0; }
}

@keyframes lay {
  from { opacity: 0; scale: 1.9; }
  55% { opacity: 1; scale: 0.95; rotate: 6deg; }
  80% { scale: 1.03; rotate: -3deg; }
}

@keyframes roll {
  from { translate: 0 0; rotate: -140deg; }
}

@keyframes drop {
  35% { scale: 0.95 0.75; }
  90% { opacity: 1; }
  to { opacity: 0; scale: 0.55 0.45; }
}

@keyframes splat {
  from { opacity: 0; scale: 0.4; }
}
