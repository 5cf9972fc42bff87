.newsroom {
  display: grid;
  grid-template-columns: minmax(0, 1fr) 18rem;
  gap: 1.5rem;
  width: max(44rem, (100dvh - 7rem) * 1200 / 1150 + 22.5rem);
  max-width: calc(100vw - 1rem);
  max-height: calc(100dvh - 1rem);
  padding: 1.5rem;
}

canvas { margin: 0; width: 100%; aspect-ratio: 1200 / 1150; box-shadow: 0 2px 12px rgb(60 35 10 / 0.4); }

form { display: flex; flex-direction: column; gap: 0.7rem; margin: 0; }
form > * { width: 100%; }
.spin { margin-bottom: auto; }
textarea { min-height: 7lh; }
p { margin: 0; font-style: italic; }

/* With no room for it all, the front page and its two buttons come first, and the rest scrolls. */
@media (max-width: 44rem) or (max-height: 34rem) {
  .newsroom { grid-template-columns: minmax(0, 1fr); grid-auto-rows: max-content; gap: 1rem; padding: 0.75rem; }
  canvas { max-width: calc((100dvh - 14rem) * 1200 / 1150); justify-self: center; }
  form { reading-flow: flex-visual; }
  h2, .spin, .primary { order: -2; }
  p { order: -1; }
  .spin { margin-bottom: 0; }

  /* In a wide window they go side by side, and the front page stays put while the form scrolls. */
  @media (min-aspect-ratio: 5 / 4) {
    .newsroom { grid-template-columns: minmax(0, 1fr) 14rem; width: calc((100dvh - 3rem) * 1200 / 1150 + 16.75rem); }
    canvas { position: sticky; top: 0; max-width: none; }
  }
}
