header { display: flex; gap: 0.5rem 2rem; justify-content: space-between }
hgroup { min-width: 0; overflow-wrap: anywhere }
h2 { font-size: 1.6rem }
.path { min-height: 1lh }

.gain { flex: none; color: var(--muted-foreground); font-size: 0.8rem; text-align: end }

.gain strong {
  display: block;
  color: var(--primary-text);
  font-size: 2.4rem;
  line-height: 1.2;
  letter-spacing: -0.03em;
}

.keep { background: var(--kept); color: var(--card) }
.delete { background: var(--deleted); color: var(--card) }
.keep:hover, .delete:hover { filter: brightness(1.1) }

.folder { max-width: 100%; height: auto; text-align: start; white-space: normal; overflow-wrap: anywhere }
.spared { flex-basis: 100%; font-size: 0.8rem }

kbd { border: 1px solid; background: none; box-shadow: none; color: inherit; font-size: 0.7rem; opacity: 0.75 }

@media (max-width: 40rem) {
  kbd { display: none }
  header { flex-direction: column }
  .gain { text-align: start }
  .keep, .delete, .certain, .folder { flex-grow: 1 }
}
