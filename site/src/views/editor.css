h2 { font-size: 1.35rem }
.lists { align-items: stretch }

section { --gap: 0.75rem; --code-min-height: 6rem; --code-max-height: 15rem; align-content: start }
section header { display: flex; gap: 1rem; align-items: start; justify-content: space-between }
section header p { font-size: 0.82rem }
.list-files, .list-references { --code-min-height: 15rem }

ul { margin: 0; padding: 0; font-size: 0.85rem; list-style: none; overflow-wrap: anywhere }
