figure {
  margin: 0;
  overflow: hidden;
  border: 1px solid var(--border);
  border-radius: var(--radius);
}

figcaption {
  padding: 0.5rem 0.9rem;
  border-top: 1px solid var(--border);
  color: var(--muted-foreground);
  font-size: 0.8rem;
}

svg {
  display: block;
  width: 100%;
  background: radial-gradient(var(--border) 1px, transparent 1px) 0 0 / 18px 18px var(--desk);
}

marker path { fill: var(--in-game) }
.arrow { fill: none; stroke: var(--in-game); stroke-width: 1.4 }
.outside { stroke-dasharray: 4 4 }

.file { cursor: pointer }
.file:hover .frame { stroke-width: 2.5 }
.frame { fill: var(--card); stroke: var(--tone); stroke-width: 1.3 }
.share { clip-path: inset(0 -7px 0 0 round 7px 0 0 7px); fill: var(--tone); opacity: 0.2 }
.name { fill: var(--foreground); font: 600 12px var(--font-mono) }
.facts { fill: var(--muted-foreground); font-size: 11px }
.sidecars { fill: var(--muted-foreground); font: 11px var(--font-mono) }

.outside .frame { fill: var(--desk) }
.outside .name { fill: var(--muted-foreground); font-weight: 400 }
.file.doubtful { --tone: var(--doubt) }
.doubtful .frame { fill: var(--doubt-wash) }
.outside .facts, .doubtful .facts { fill: var(--tone) }

/* This keeps the zoom buttons off a map that has shrunk to fit a phone. */
@media (max-width: 40rem) {
  svg { min-height: 15rem }
}
