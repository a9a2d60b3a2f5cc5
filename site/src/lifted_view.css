/* The eye follows the nest up, so the floor shrinks away beneath it. */
.aloft {
  animation: rise 1s cubic-bezier(0.4, 1.9, 0.6, 1) both, sway 5s 1s ease-in-out infinite;
}

.left-behind {
  animation: recede 0.9s ease both;
}

.fallen {
  animation: fall 0.6s ease-in both;
}

.piece {
  animation: drift 1.6s ease-in-out;
}

.cast-shadow {
  fill: none;
  stroke: #00000030;
  stroke-width: 15;
  stroke-linecap: round;
  animation: cast 0.9s ease both;
}

@keyframes rise {
  to { scale: var(--near); }
}

@keyframes sway {
  25% { rotate: 1deg; }
  75% { rotate: -1deg; }
}

@keyframes recede {
  to { scale: var(--far); opacity: 0.5; }
}

@keyframes fall {
  from { scale: var(--near); rotate: 0deg; }
  70% { scale: var(--far); }
  85% { scale: calc(var(--far) + 0.03); }
  to { scale: var(--far); opacity: 0.45; }
}

@keyframes drift {
  from { translate: 0 0; }
}

@keyframes cast {
  to { scale: var(--far); translate: 18px 30px; }
}

.arriving {
  animation: arrive 0.8s ease-out both;
}

@keyframes arrive {
  from { opacity: 0; translate: 380px -220px; rotate: -20deg; }
  70% { opacity: 1; translate: 0 4px; }
}
