.inspector { width: min(36rem, 100vw); max-width: 100vw }
.details { --gap: 1.25rem; outline: none }
header { display: flex; gap: 1rem; align-items: start; justify-content: space-between }
hgroup { min-width: 0; overflow-wrap: anywhere }
h2 { font-size: 1.35rem }

.related { margin: 0; padding: 0; list-style: none }

.related li {
  display: flex;
  gap: 0.6rem;
  align-items: center;
  padding-block: 0.4rem;
  border-top: 1px solid var(--border);
  font-size: 0.82rem;
}

.related :global(.file-link) { flex: 1 }
.chain li + li::before { content: "↳"; color: var(--muted-foreground) }
