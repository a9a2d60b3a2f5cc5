.side-view {
  position: relative;
  height: 7rem;
  padding: 0.55rem 0.75rem;
  border-radius: 0.7rem;
  background: #2f444d;
  color: #dfeaea;
  font-size: 0.8rem;
}

h3 {
  font-size: 0.85rem;
}

svg {
  display: block;
  width: min(100%, 18.5rem);
  margin: auto;
  overflow: visible;
}

.cut-end {
  fill: #f3dfb8;
  stroke: var(--bark);
  stroke-width: 4;
}

.profile {
  fill: none;
  stroke: var(--bark);
  stroke-width: 5;
  stroke-linecap: round;
  transition: d 0.45s cubic-bezier(0.3, 1.8, 0.5, 1), stroke 0.4s;
}

.passes {
  position: absolute;
  inset: 1.9rem 0.75rem 0.35rem;
  display: flex;
  max-width: 18.5rem;
  margin: auto;
}

.passes > * {
  display: grid;
  flex: 1;
  place-items: end center;
  min-width: 0;
  padding: 0 0 0.15rem;
  border-radius: 0.4rem;
}

.passes button:hover {
  background: #ffffff1c;
}

.passes button:focus-visible {
  outline-color: white;
}
