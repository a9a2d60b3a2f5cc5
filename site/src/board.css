#board {
  --near: 1.1;
  --far: 0.88;
  display: block;
  width: 100%;
  overflow: visible;
  outline: none;
  user-select: none;
  touch-action: none;
}

.mailbox {
  transition: scale 0.9s;
}

.mailbox.far {
  scale: var(--far);
}

.glow {
  fill: none;
  stroke: #bff3ff55;
  stroke-width: 26;
  stroke-linecap: round;
}

.halo {
  fill: none;
  stroke: white;
  stroke-width: 2.5;
}

.handle {
  fill: #e4f9ff;
  stroke: #22333b;
  stroke-width: 2;
  stroke-linecap: round;
  stroke-linejoin: round;
}

/* Its rim is white inside and dark outside, so that one or the other shows on any bark. */
.short-end {
  fill: #e5173f;
  stroke: #1a0d0d;
  stroke-width: 4.5;
  stroke-linejoin: round;
  pointer-events: none;
}

.short-end .fill {
  stroke: white;
  stroke-width: 1.8;
}

.tab-stop {
  fill: none;
  outline: none;
  pointer-events: none;
}

/* These stand in for the outline. The glow can't, since a twig that's let go keeps the focus. */
.focus-rings {
  visibility: hidden;
  fill: none;
  stroke: white;
  stroke-width: 3;
  stroke-dasharray: 6 4;
}

.tab-stop:focus + .focus-rings {
  visibility: visible;
}

.chalk {
  fill: none;
  stroke: #8fe3ff55;
  stroke-width: 7;
  stroke-dasharray: 16 7;
}

.beacon {
  fill: none;
  stroke: #8fe3ff;
  stroke-width: 3;
  animation: beckon 0.8s ease-in-out 12 alternate;
}

@keyframes beckon {
  to { scale: 1.35; }
}
