dl { display: flex; flex-wrap: wrap; gap: 0.5rem 2.25rem; margin: 0 0 0.6rem }
dt { display: flex; color: var(--muted-foreground); font-size: 0.8rem }
dd { margin: 0; font-size: 1.15rem; font-weight: 650; font-variant-numeric: tabular-nums }
small { color: var(--muted-foreground); font-size: 0.8rem; font-weight: 400 }
.whole { margin-inline-end: auto }

.space-bar { display: flex; height: 0.8rem; overflow: hidden; border-radius: 0.4rem }

.space-bar span {
  background: var(--tone);
  box-shadow: inset -1px 0 var(--desk);
  transition: width var(--glide);
}

@media (max-width: 56rem) {
  dl { display: grid; grid-template-columns: repeat(3, 1fr); gap: 0.5rem }
  dd { font-size: 1rem }
  small { display: none }
}
