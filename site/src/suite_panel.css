/* The panel is dark in either theme, like a monitor in the control room. */
.panel {
  display: flex; flex-wrap: wrap; overflow: hidden;
  border: 1px solid #26314f; border-radius: calc(var(--radius) * 1.5); background: #0e1629; color: var(--foreground);
}
.current, .next { display: grid; grid-template-columns: minmax(0, 1fr); align-content: start; gap: 0.35em; padding: 1.25em 1.5em }
.current { flex: 5 1 26em }
.next { flex: 2 1 15em; background: #18233e }
.panel :is(h2, p) { margin: 0 }

.on-break {
  display: flex; flex: 1 0 100%; align-items: center; gap: 0.5em; max-width: none; padding: 0.4em 1.3em;
  background: #f5c451; color: #1c1503; font-size: 1.15em; font-weight: 650; overflow-wrap: anywhere;
}

h2 { font-size: 1.35em; line-height: 1.2; overflow-wrap: anywhere }
.current h2 { font-size: 1.7em }
.panel h2.muted { font-size: 1.35em; font-weight: 500 }
.byline, .timing { color: #b3bdd4 }
.timing strong:not(.warning) { color: var(--foreground) }

.tally {
  display: flex; align-items: center; gap: 0.6em; color: #b3bdd4;
  font-size: 0.75em; font-weight: 700; letter-spacing: 0.1em; text-transform: uppercase;
}
.current .tally::before { content: ""; width: 0.85em; height: 0.85em; border-radius: 50%; background: #46526f }
.current .lit { color: #ff8a80 }
.current .lit::before { background: #ff3b30; box-shadow: 0 0 0.8em #ff3b30 }

progress { width: 100%; margin-block: 0.5em 0.25em }
progress.over { --primary: var(--warning) }

.buttons { display: flex; flex-wrap: wrap; gap: 0.5rem; margin-top: 0.6rem }
.buttons button { min-height: 2.75rem }
.buttons button:not(.primary, :hover) { background: #26314f }
.buttons .primary { padding-inline: 1.75rem }
