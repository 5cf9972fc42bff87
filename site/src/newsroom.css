.newsroom {
  display: grid;
  grid-template-columns: minmax(0, 1fr) 18rem;
  gap: 1.5rem;
  width: max(44rem, (100dvh - 7rem) * 1200 / 1150 + 22.5rem);
  max-width: calc(100vw - 1rem);
  max-height: calc(100dvh - 1rem);
  padding: 1.5rem;
}

canvas { margin: 0; width: 100%; aspect-ratio: 1200 / 1150; box-shadow: 0 2px 12px rgb(60 35 10 / 0.4); }

form { display: flex; flex-direction: column; gap: 0.7rem; margin: 0; }
form > * { width: 100%; }
.spin { margin-bottom: auto; }
textarea { min-height: 7lh; }
p { margin: 0; font-style: italic; }

@media (max-width: 44rem) {
  .newsroom { grid-template-columns: minmax(0, 1fr); grid-auto-rows: max-content; gap: 1rem; padding: 0.75rem; }
}
