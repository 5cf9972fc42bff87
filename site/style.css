@import "stet/look";

@palette { color: #b4480f; gray: warm; buttons: ink }

:root {
  --ink: #17110d;
  --paper: #f6efdf;
  --radius: 3px;
  --font-sans: Georgia, "Times New Roman", serif;
  --font-heading: var(--font-sans);
}

html, body, main { background: var(--paper); color: var(--ink); }

/* The picture is as large as it can be with all of it in the window. */
main {
  display: grid;
  grid-template-columns: minmax(0, max(32rem, (100dvh - 8.75rem) * 1120 / 784)) 17.5rem;
  gap: 0.75rem 1.25rem;
  justify-content: center;
  padding: 0.5rem 1.25rem;
}

main > header {
  grid-column: 1 / -1;
  display: flex;
  flex-wrap: wrap;
  align-items: baseline;
  justify-content: space-between;
  column-gap: 1.5rem;
  border-bottom: 4px double var(--ink);
}

h1 { margin: 0; font-size: clamp(2rem, 5vw, 2.9rem); font-weight: 900; line-height: 1.15; letter-spacing: -0.02em; }
main > header p { margin: 0; font-size: 1.1rem; font-style: italic; }

h2 {
  margin: 0;
  padding-bottom: 0.15rem;
  border-bottom: 1px solid var(--ink);
  font-size: 0.8rem;
  font-weight: 700;
  letter-spacing: 0.1em;
  text-transform: uppercase;
}

button:not(.link) { border: 1px solid var(--ink); font-weight: 700; }
button:not(.primary, .link) { background: #fffaf0; }
button:not(.primary, .link):hover:enabled:not([aria-pressed="true"]) { background: #f3d9a4; }

dialog { border: 2px solid var(--ink); background: #fffaf0; }

aside { display: flex; flex-direction: column; gap: 1rem; }

figure { position: relative; margin: 0; }

figcaption { margin-top: 0.55rem; color: inherit; font-size: 1.05rem; line-height: 1.3; }
figcaption b { margin-right: 0.4rem; color: #a33c0a; font-size: 0.8rem; letter-spacing: 0.1em; text-transform: uppercase; }

.replay {
  position: absolute;
  top: 0;
  left: 0;
  margin: 0;
  padding: 0.2rem 0.7rem;
  background: var(--ink);
  color: var(--paper);
  font-weight: 700;
  pointer-events: none;
}

#stage {
  display: block;
  width: 100%;
  aspect-ratio: 1120 / 784;
  box-shadow: 0 0 0 2px var(--ink);
  cursor: crosshair;
  touch-action: none;
  user-select: none;
}

@media (max-width: 50rem) {
  main { grid-template-columns: minmax(0, 1fr); padding: 0.5rem 0.6rem 1.5rem; }

  /* The controls are below the bulletin here, and mustn't jump as it changes. */
  figcaption { height: 3lh; font-size: 0.95rem; }
}

/* A phone that's held sideways has no height to spare, so the title goes over the tools. */
@media (min-width: 34rem) and (orientation: landscape) and ((max-width: 50rem) or (max-height: 31.25rem)) {
  main {
    grid-template-columns: minmax(0, calc((100svh - 1rem) * 1120 / 784)) 13rem;
    grid-template-rows: auto 1fr;
    gap: 0.4rem 0.75rem;
    padding: 0.5rem;
  }

  figure { grid-area: 1 / 1 / 3; }
  main > header { grid-column: 2; }
  main > header p { display: none; }
  h1 { font-size: 1.2rem; }
}
