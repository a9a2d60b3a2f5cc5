.tools {
  display: flex;
  flex-wrap: wrap;
  align-items: center;
  justify-content: center;
  gap: 0.15rem 1.25rem;
  padding-block: 0.15rem 0.25rem;
}

.count {
  display: flex;
  gap: 0.5rem;
}

.slider {
  display: grid;
  flex: 1 1 40%;
  grid-template-columns: 3rem minmax(0, 1fr) 1.8rem;
  align-items: center;
  gap: 0.5rem;
}

.slider > * {
  grid-area: auto;
}

/* Length has the most values to choose from, so it gets the longest track. */
.sets-length {
  flex-basis: 60%;
}

.slider input {
  width: 100%;
  height: 2rem;
  margin: 0;
  touch-action: none;
}

.reading {
  font-variant-numeric: tabular-nums;
  text-align: end;
}

@media (max-width: 56rem) and (orientation: portrait) {
  .slider {
    flex-basis: 100%;
  }
}
