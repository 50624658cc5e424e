.breaks { padding: 0 }
.breaks > header { display: flex; flex-wrap: wrap; align-items: center; gap: 0.25rem 0.75rem; padding: 0.6rem 1rem }
.breaks > header, .breaks > header > *, .breaks > ul, .pause { margin: 0 }
.breaks > header > h2 { flex: initial; font-size: 1rem }
.breaks > header > p { font-size: 0.875rem }
.breaks > header > button:first-of-type { margin-inline-start: auto }

ul { padding: 0; list-style: none }
.pause { display: flex; align-items: center; gap: 0.25rem; padding: 0.65rem 1rem; border-top: 1px solid var(--border) }
.pause > time { flex: none; width: 5.5rem; font-weight: 650; white-space: normal }
.about { flex: 1; min-width: 0; overflow-wrap: anywhere }
.about strong { font-weight: 600 }
.about small { display: block; color: var(--muted-foreground) }

@media (max-width: 40rem) {
  .pause > time { width: 4.75rem }
}
