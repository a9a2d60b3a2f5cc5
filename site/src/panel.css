.panel {
  display: grid;
  gap: 0.75rem;
  margin-top: 3.6rem;
  padding: 1.25rem;
  border: 1px solid var(--rule);
  border-radius: 1rem;
  background: var(--paper);
  box-shadow: 0 0.5rem 1.5rem #1d2b141a;
}

/* The button below stays still as the words change. */
.story {
  position: relative;
  min-height: 10.5rem;
}

.story p {
  font-size: 1rem;
  line-height: 1.5;
}

.story .eyebrow {
  color: var(--primary-text);
  font-size: 0.78rem;
  font-weight: 600;
  letter-spacing: 0.1em;
  text-transform: uppercase;
}

h2 {
  margin-block: 0.15rem 0.4rem;
  font-family: var(--font-heading);
  font-size: 1.7rem;
}

.actions {
  display: flex;
  gap: 0.5rem;
}

.actions button {
  flex: 1;
  min-height: 2.9rem;
  font-size: 1rem;
}

.tally {
  display: grid;
  gap: 0.35rem;
  margin: 0;
  padding: 0;
}

.feather,
.tally li {
  display: grid;
  grid-template-columns: 3.2rem 1fr;
  align-items: center;
  column-gap: 0.75rem;
  margin: 0;
  line-height: 1.35;
}

.feather > :first-child,
.tally li > :first-child {
  grid-row: span 2;
}

.feather span {
  display: grid;
  place-items: center;
  height: 2.1rem;
  border: 1.5px dashed var(--rule);
  border-radius: 0.5rem;
  color: var(--muted-foreground);
  transition: background 0.5s, color 0.5s;
}

.earned span {
  border-color: transparent;
  background: #f2c14e;
  color: #4b2b14;
}

.swatch {
  height: 2.1rem;
  border-radius: 0.5rem;
  background: linear-gradient(160deg, #2f444d 41%, var(--bark) 43% 57%, #2f444d 59%);
}

.perch {
  position: absolute;
  right: 0;
  bottom: calc(100% + 1.25rem - 2px);
  width: 4.6rem;
  overflow: visible;
  transition: opacity 0.3s, translate 0.3s;
}

.perch.flown {
  opacity: 0;
  translate: -4rem -1rem;
}

/* On a phone the card comes apart, so that its words go above the mailbox and the rest below. */
@media (max-width: 56rem) and (orientation: portrait) {
  .panel {
    display: contents;
  }

  .story {
    min-height: 7rem;
  }

  .story p {
    font-size: 0.9rem;
    line-height: 1.35;
  }

  .story .eyebrow {
    display: none;
  }

  h2 {
    font-size: 1.3rem;
  }

  .perch {
    top: -0.4rem;
    width: 2.6rem;
  }

  .actions {
    position: sticky;
    bottom: 0.5rem;
  }
}
