/* Everything is sized from the window, so that any monitor shows the same picture. */
.wall {
  display: flex; flex-direction: column; gap: 0.8em; min-height: 100dvh; max-width: none; padding: 1.2em 2em;
  background: #070c18; color: var(--foreground); font-size: max(0.875rem, min(1.35vw, 2.4vh));
}
.wall :global(h1) { font-size: 1.8em }
.wall :global(.clock) { font-size: 3em }
.wall :global(:is(.suite-status, .badge)) { font-size: 0.9em }

ol { display: grid; grid-template-columns: auto minmax(0, 2fr) minmax(0, 1fr) minmax(0, 1fr) auto; margin: 0; padding: 0; font-size: 1.15em }
li { display: grid; grid-column: 1 / -1; grid-template-columns: subgrid; gap: 1.25em; align-items: center; margin: 0; padding: 0.45em 1.3em; border-bottom: 1px solid #26314f }
li > :is(strong, span) { overflow: hidden; text-overflow: ellipsis; white-space: nowrap }
li > span { color: #b3bdd4 }
li > :global(.badge) { justify-self: end }
time { font-weight: 650 }

footer { display: flex; justify-content: space-between; margin-top: auto; font-size: 0.85em }
footer a { color: #b3bdd4 }
