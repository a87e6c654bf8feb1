@import "stet/look";

@palette { color: #6552e0; gray: cool }

:root {
  /* A file has the color of its standing wherever it's drawn, and amber only ever means doubt. */
  --in-game: light-dark(#667489, #8290a6);
  --kept: light-dark(#0d7a5a, #45cfa0);
  --shared: light-dark(#1678b4, #5cb8ee);
  --queued: light-dark(#6552e0, #9d8fff);
  --deleted: light-dark(#c92f4d, #ff7d92);
  --doubt: light-dark(#a86200, #f7b948);
  --doubt-wash: light-dark(#fff5df, #33290f);
  --desk: light-dark(#f3f4f8, #0c0d12);
  --glide: 350ms ease;
}

@media (prefers-reduced-motion: reduce) {
  :root { --glide: 0s }
}

.is-in_game { --tone: var(--in-game) }
.is-kept { --tone: var(--kept) }
.is-shared { --tone: var(--shared) }
.is-queued { --tone: var(--queued) }
.is-deleted { --tone: var(--deleted) }

html, body { background: var(--desk) }

.app > main {
  display: grid;
  grid-template-columns: minmax(0, 1fr);
  gap: 1.25rem;
  max-width: 88rem;
  margin-inline: auto;
  padding: 1.25rem clamp(0.75rem, 2vw, 1.5rem) 3rem;
}

.top-bar {
  display: flex;
  flex-wrap: wrap;
  gap: 0 2rem;
  align-items: center;
  padding: 0.5rem clamp(0.75rem, 2vw, 1.5rem);
  border-bottom: 1px solid var(--border);
  background: var(--card);
}

.top-bar h1 { display: flex; gap: 0.5rem; align-items: center; margin: 0; font-size: 1rem }
.top-bar h1 svg { width: 1.4rem; height: 1.4rem; color: var(--deleted) }
.top-bar [role="tablist"] { align-self: stretch; margin: 0; border: 0; box-shadow: none }
[role="tabpanel"] { margin: 0; padding: 0 }
.tools { display: flex; margin-inline-start: auto }

@media (max-width: 48rem) {
  .top-bar { column-gap: 0; padding-bottom: 0 }
  .top-bar [role="tablist"] { order: 1; width: 100% }
}

.panel {
  min-width: 0;
  padding: clamp(0.9rem, 2vw, 1.5rem);
  border: 1px solid var(--border);
  border-radius: 0.9rem;
  background: var(--card);
}

.panel :is(tr, th) { --row-background: var(--card); background-color: var(--card) }

.caption {
  color: var(--muted-foreground);
  font-size: 0.75rem;
  font-weight: 600;
  letter-spacing: 0.05em;
  text-transform: uppercase;
}

.path { font-family: var(--font-mono); font-size: 0.82rem }

.finale { display: grid; gap: 0.75rem; justify-items: center; padding-block: 5rem; text-align: center }
.finale > svg { width: 3rem; height: 3rem; color: var(--queued) }
.finale h2 { font-size: 1.6rem }

.doubt-note {
  display: grid;
  grid-template-columns: auto minmax(0, 1fr);
  gap: 0.25rem 0.6rem;
  padding: 0.7rem 0.9rem;
  border-radius: var(--radius);
  background: var(--doubt-wash);
  overflow-wrap: anywhere;
}

.doubt-note > svg { margin-top: 0.2em; color: var(--doubt) }
.doubt-note ul { grid-column: 2; margin: 0; padding: 0; list-style: none }
.doubt-note code { padding: 0; background: none; color: var(--doubt) }

.file-link { display: inline; text-align: start; white-space: normal; overflow-wrap: anywhere }
.file-link span { font-size: inherit }
.file-link:hover { color: var(--primary-text); text-decoration: underline }

.swatch { display: inline-flex; gap: 0.4rem; align-items: center; white-space: nowrap }
.swatch::before { content: ""; width: 0.6rem; height: 0.6rem; border-radius: 3px; background: var(--tone) }

.halves {
  display: grid;
  grid-template-columns: repeat(auto-fit, minmax(min(30rem, 100%), 1fr));
  gap: 1.25rem;
  align-items: start;
}

.export { --code-max-height: 32rem }

main > .alert {
  margin: 0;
}

.notice {
  margin: 0;
  padding: 0.5rem 0.9rem;
  border-radius: var(--radius);
  background: color-mix(in srgb, var(--queued) 11%, transparent);
}
