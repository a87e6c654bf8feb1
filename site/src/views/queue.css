.queue-screen {
  display: grid;
  grid-template-columns: 20rem minmax(0, 1fr);
  gap: 1.25rem;
  align-items: start;
}

.clusters { position: sticky; top: 1rem; min-width: 0 }
h2 { margin: 0.25rem 0.85rem 0.5rem }
ol { max-height: calc(100dvh - 14rem); margin: 0; padding: 2px; overflow-y: auto; list-style: none }

.entry {
  display: grid;
  grid-template-columns: minmax(0, 1fr) auto;
  gap: 0.2rem 0.75rem;
  width: 100%;
  padding: 0.6rem 0.75rem;
  border: 1px solid transparent;
  border-radius: var(--radius);
  text-align: start;
}

.entry:hover { background: var(--card) }
.entry[aria-current="true"] { border-color: var(--queued); background: var(--card) }
.entry-name { overflow: hidden; font-weight: 600; text-overflow: ellipsis; white-space: nowrap }
.entry-size { font-weight: 600; font-variant-numeric: tabular-nums }

.entry-facts {
  display: flex;
  flex-wrap: wrap;
  grid-column: 1 / -1;
  gap: 0.4rem;
  align-items: center;
  min-height: 1.4rem;
  color: var(--muted-foreground);
  font-size: 0.8rem;
}

.entry-bar {
  grid-column: 1 / -1;
  min-width: 3px;
  height: 3px;
  border-radius: 2px;
  background: var(--queued);
  transition: width var(--glide);
}

@media (max-width: 56rem) {
  .queue-screen { grid-template-columns: minmax(0, 1fr) }
  .clusters { position: static }
  ol { max-height: 12rem }
}
