.legs,
.bars,
.eyebrow {
  fill: none;
  stroke-width: 2.2;
  stroke-linecap: round;
}

.legs {
  stroke: #b98a5e;
}

.bars {
  stroke: #4b2b14;
  stroke-width: 1.6;
}

.bars.pale {
  stroke: #d9b584;
  stroke-dasharray: 2 3;
}

.eyebrow {
  stroke: #f6e6c6;
}

.tail {
  transform-origin: 84px 60px;
  animation: flick 5s 3;
}

.singing .jaw {
  transform-origin: 19px 43px;
  animation: sing 0.16s 0.5s 14 alternate;
}

@keyframes flick {
  88%, 94% { rotate: 0deg; }
  91%, 97% { rotate: -12deg; }
}

@keyframes sing {
  to { rotate: -24deg; }
}
