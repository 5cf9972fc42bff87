@import "stet/look";

@palette { color: #b4480f; gray: warm; buttons: ink }

:root {
  --ink: #17110d;
  --paper: #f6efdf;
  --radius: 3px;
  --font-sans: Georgia, "Times New Roman", serif;
  --font-heading: var(--font-sans);
}

html, body, main { background: var(--paper); color: var(--ink); }

/* The picture is as large as it can be with all of it in the window. */
main {
  display: grid;
  grid-template-columns: minmax(0, max(32rem, (100dvh - 8.75rem) * 1120 / 784)) 17.5rem;
  gap: 0.75rem 1.25rem;
  justify-content: center;
  padding: 0.5rem 1.25rem;
}

main > header {
  grid-column: 1 / -1;
  display: flex;
  flex-wrap: wrap;
  align-items: baseline;
  justify-content: space-between;
  column-gap: 1.5rem;
  border-bottom: 4px double var(--ink);
}

h1 { margin: 0; font-size: clamp(2rem, 5vw, 2.9rem); font-weight: 900; line-height: 1.15; letter-spacing: -0.02em; }
main > header p { margin: 0; font-size: 1.1rem; font-style: italic; }

figure { margin: 0; }

#stage {
  display: block;
  width: 100%;
  aspect-ratio: 1120 / 784;
  box-shadow: 0 0 0 2px var(--ink);
  cursor: crosshair;
  touch-action: none;
  user-select: none;
}

@media (max-width: 50rem) {
  main { grid-template-columns: minmax(0, 1fr); padding: 0.5rem 0.6rem 1.5rem; }
}
