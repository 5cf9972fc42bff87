ul { margin: 0; padding: 0; list-style: none; }

li { display: flex; align-items: center; gap: 0.5rem; margin: 0; padding: 0.35rem 0; border-bottom: 1px dotted #a8987c; }
li > div { flex: 1; display: grid; line-height: 1.2; }

canvas { width: 2.75rem; height: 2.5rem; flex: none; background: #f3d9a4; }
i { font-size: 0.82rem; }
.falls { font-size: 0.85rem; font-variant-numeric: tabular-nums; white-space: nowrap; }
