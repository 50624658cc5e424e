.line { display: grid; gap: 0.75rem; grid-template-columns: minmax(0, 1fr) }
.empty { display: grid; gap: 1rem; justify-items: center }

.newscast { padding: 0 }
.newscast > header { display: flex; flex-wrap: wrap; align-items: baseline; gap: 0 0.75rem; padding: 0.75rem 1rem }
.newscast > header, .newscast > header > *, .newscast > ol { margin: 0 }
.newscast h2 { flex: initial; font-size: 1rem; overflow-wrap: anywhere }
.airtime, .room { color: var(--muted-foreground); font-size: 0.875rem }
.newscast .room { margin-inline-start: auto }

ol { padding: 0; list-style: none }
.story { display: flex; align-items: center; gap: 0.25rem 0.75rem; padding: 0.65rem 1rem; border-top: 1px solid var(--border) }
.story.mine { background: color-mix(in oklab, var(--primary) 7%, transparent) }
.story:last-child { border-radius: 0 0 var(--radius) var(--radius) }
.starts { flex: none; width: 5rem; font-weight: 650; white-space: normal }
.about { flex: 1; min-width: 0; overflow-wrap: anywhere }
.about:first-child { margin-inline-start: 5.75rem }
.about strong { font-weight: 600 }
.about small { display: block; color: var(--muted-foreground) }

@media (max-width: 40rem) {
  .newscast h2 { width: 100% }
  .story { display: grid; grid-template-columns: 4.5rem minmax(0, 1fr) auto; gap: 0.25rem 0.5rem; align-items: start }
  .story > .badge { grid-area: 2 / 2; justify-self: start }
  .starts { width: auto }
  .about:first-child { grid-column: 2; margin: 0 }
  .options { width: auto }
}
