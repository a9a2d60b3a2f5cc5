@import "stet/look";

@palette { color: #4c7a34; gray: warm }

:root {
  --font-heading: "Iowan Old Style", "Palatino Linotype", Palatino, Georgia, "Liberation Serif", serif;
  --paper: light-dark(#fffcf2, #272c24);
  --rule: light-dark(#ddd6bd, #454c3f);
}

body {
  background: radial-gradient(circle at 30% 0, light-dark(#f8f3da, #26301f), light-dark(#d7e3bb, #131a12) 85%);
}

main {
  max-width: 110rem;
  min-height: 100dvh;
  margin: auto;
  padding: 0.75rem 1.25rem;
  overflow: clip;
}

.masthead {
  display: flex;
  flex-wrap: wrap;
  align-items: center;
  justify-content: space-between;
  gap: 0.25rem 1.5rem;
}

h1 {
  font-size: clamp(1.5rem, 3vw, 2.1rem);
}

h1 em {
  color: var(--primary-text);
  font-weight: normal;
}

.masthead [role="tablist"] {
  gap: 0;
  border: 0;
  box-shadow: none;
}

.masthead [role="tab"] {
  min-width: 0;
  padding: 0.3rem 0.3rem 0.45rem;
}

.level-egg {
  position: relative;
  display: grid;
  place-items: center;
  width: 1.8rem;
  height: 2.3rem;
  border: 1.5px dashed light-dark(#8d9471, #6d775f);
  border-radius: 50% / 60% 60% 42% 42%;
}

.level-egg.built {
  border: 1px solid #a98a68;
  background:
    radial-gradient(circle at 25% 72%, #a9563a 1px, transparent 1.5px),
    radial-gradient(circle at 55% 86%, #a9563a 1px, transparent 1.5px),
    radial-gradient(circle at 79% 64%, #a9563a 1px, transparent 1.5px),
    radial-gradient(circle at 35% 30%, #fffaf0 40%, #e6cfb8);
  color: #3a2a1c;
}

.level-egg svg {
  position: absolute;
  top: -0.25rem;
  right: -0.35rem;
  box-sizing: border-box;
  width: 1.05rem;
  height: 1.05rem;
  padding: 0.15rem;
  border-radius: 50%;
  background: #f2c14e;
}

.own-tab {
  display: flex;
  align-items: center;
  gap: 0.4rem;
}

.own-tab .level-egg svg {
  position: static;
  padding: 0;
  border-radius: 0;
  background: none;
}

/* The card has fewer words here, which leaves room for a shared nest's buttons. */
@media (width > 56rem) {
  .workshop .story {
    min-height: 8.75rem;
  }
}

@media (max-width: 56rem) {
  .own-title {
    display: none;
  }
}

.table {
  display: grid;
  grid-template-columns: minmax(0, 1fr) min(22rem, 42%);
  align-items: start;
  gap: 0.75rem 1.25rem;
  margin: 0;
  padding: 0.5rem 0 0;
}

/* The mailbox is as large as it can be without making the page scroll. */
.stage {
  width: min(100%, max(26rem, (100dvh - 9.5rem) * 10 / 7));
  margin-inline: auto;
}

/* It leaves room for the tools, so that both fit in the window at once. */
.workshop #board {
  width: min(100%, max(20rem, (100dvh - 13.5rem) * 10 / 7));
  margin-inline: auto;
}

.ring {
  fill: #fff8dc12;
  stroke: #fff8dcb0;
  stroke-width: 2.5;
  stroke-dasharray: 2 9;
  stroke-linecap: round;
}

.grip-spare {
  --bark: #a79fd6;
}

.grip-loose {
  --bark: #eee9dc;
}

.grip-slipping {
  --bark: #e3b04b;
}

.grip-held {
  --bark: #bb7140;
}

.upright {
  rotate: 90deg;
}

.upright .stays-level {
  rotate: -90deg;
}

@media (max-width: 56rem) and (orientation: portrait) {
  main {
    padding-inline: 0.75rem;
  }

  .masthead [role="tablist"] {
    flex: 1 1 22rem;
    justify-content: space-between;
  }

  .masthead [role="tab"] {
    padding-inline: 0.1rem;
  }

  .level-egg {
    width: min(1.8rem, 8vw);
  }

  .table {
    grid-template: "story" "board" "actions" "tools" "side" / minmax(0, 34rem);
    justify-content: center;
  }

  .workshop {
    grid-template-areas: "story" "board" "actions" "sharing" "tools" "side";
  }

  .workshop #board {
    width: min(100%, max(12rem, (100dvh - 13rem) * 7 / 10));
  }

  /* The button that lifts the nest sticks to the window's foot. */
  #bench {
    scroll-margin-bottom: 3.6rem;
  }

  .toasts {
    --toasts-inset: auto 0.75rem 4rem auto;
  }

  .stage { display: contents; }
  #bench { grid-area: board; }
  .actions { grid-area: actions; }
  .sharing { grid-area: sharing; }
  .toolbar { grid-area: tools; }
  .side-view { grid-area: side; }
}

@media (prefers-reduced-motion: reduce) {
  main * {
    animation-duration: 0s !important;
    transition-duration: 0s !important;
  }
}
