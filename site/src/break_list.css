.breaks { padding: 0 }
.breaks > header { display: flex; flex-wrap: wrap; align-items: center; gap: 0.25rem 0.75rem; padding: 0.6rem 1rem }
.breaks > header, .breaks > header > *, .breaks > ul, .pause { margin: 0 }
.breaks > header > h2 { flex: initial; font-size: 1rem }
.breaks > header > p { font-size: 0.875rem }
.breaks > header > button:first-of-type { margin-inline-start: auto }

ul { display: grid; grid-template-columns: minmax(5.5rem, max-content) minmax(0, 1fr) auto auto; padding: 0; list-style: none }
.pause { display: grid; grid-column: 1 / -1; grid-template-columns: subgrid; align-items: center; padding: 0.3rem 1rem; border-top: 1px solid var(--border) }
.pause > time { margin-inline-end: 1rem; font-weight: 650 }
.pause > button { justify-self: end; margin-inline-start: 0.25rem }
.about { display: flex; flex-wrap: wrap; align-items: baseline; gap: 0 0.75rem; overflow-wrap: anywhere }
.about strong { font-weight: 600 }
.about small { color: var(--muted-foreground) }

@media (max-width: 40rem) {
  .pause > time { width: 4.5rem; margin-inline-end: 0.5rem; white-space: normal }
}
