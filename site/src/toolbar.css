section { display: grid; gap: 0.5rem; container-type: inline-size; }

.tools { display: grid; grid-template-columns: repeat(4, auto); gap: 0.25rem; }
.tones, .edits { display: flex; gap: 0.25rem; }

.tools button { flex: 1 1 auto; flex-direction: column; gap: 0.15rem; height: auto; padding: 0.5rem 0.2rem 0.35rem; font-size: 0.8rem; }
.tools button[aria-pressed="true"] { background: var(--ink); color: var(--paper); }
.tools :global(svg) { width: 1.6rem; height: 1.6rem; }

/* A tone stays chosen while a cloud is in use, so it mustn't look like a second tool. */
.tones { grid-column: 2 / -1; }
.tools .tones button[aria-pressed="true"] { background: #fffaf0; color: var(--ink); box-shadow: inset 0 -3px 0 #a8987c; }
.tools .shining button[aria-pressed="true"] { background: #ffdf7e; box-shadow: inset 0 0 0 1px var(--ink); }
.tones canvas { width: 24px; height: 24px; box-shadow: 0 0 0 1px var(--ink); }

/* The whistle is a switch and not a tool, so it has a shape and a color of its own. */
.tools .whistle { grid-column: 1 / -1; flex-direction: row; gap: 0.4rem; padding: 0.15rem; border-radius: 1.5rem; }
.tools .whistle[aria-pressed="true"] { background: #a33c0a; }

.edits button { flex: 1 1 auto; gap: 0.3rem; padding-inline: 0.3rem; }

.advice { min-height: 2lh; margin: 0; font-size: 0.95rem; line-height: 1.25; }

label { display: flex; align-items: center; gap: 0.75rem; white-space: nowrap; }
input { flex: 1; min-width: 0; }

/* The column is this narrow on a phone that's held sideways. */
@container (max-width: 15rem) {
  .tools { grid-template-columns: repeat(6, auto); }
  .tools button { grid-column: span 2; gap: 0; padding: 0.25rem 0; font-size: 0.7rem; }
  .tools .whistle { grid-area: 2 / 5 / auto / -1; flex-direction: column; gap: 0; }
  .tones { grid-column: 1 / -1; }
  .tones button { flex-direction: row; gap: 0.3rem; }
  .tools :global(svg) { width: 1.2rem; height: 1.2rem; }
  .edits { flex-wrap: wrap; }
  .edits button { font-size: 0.75rem; }

  /* Down here, it can take as many lines as it likes without moving Undo. */
  .advice { order: 1; }
}
