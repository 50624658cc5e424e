@import "stet/look";

/* Broadcast blue. Red is kept for the tally light and for stories that are late. */
@palette { color: #1f4fd8; gray: cool }

/* A button beside a field is set down by this much, so that it stays put when an error appears. */
:root { --label-height: 1.6rem }

time { font-variant-numeric: tabular-nums; white-space: nowrap }

.account { height: auto; text-align: start; line-height: 1.2 }
.account small { display: block; color: var(--muted-foreground); font-weight: 400; text-transform: capitalize }
.masthead { display: flex; flex-flow: row nowrap; align-items: center; justify-content: space-between }
.clock { font-size: 2rem; font-weight: 650; letter-spacing: -0.02em }

/* This keeps its width when a row has no menu, so that the rows line up. */
.options { flex: none; width: 2rem }
.short-form { max-width: 28rem }
main > .alert { max-width: none }

.sign-in { width: 100%; max-width: 24rem; margin-inline: auto }
.welcome { display: grid; gap: 0.75rem; justify-items: center; margin-block: 10vh 2rem; text-align: center }
.welcome > * { margin: 0 }
.welcome svg { width: 3.5rem; height: 3.5rem; padding: 0.7rem; border-radius: 1rem; background: var(--primary); color: var(--primary-foreground) }
.signed-out { visibility: hidden }
.sign-in-again { width: 26rem; border: 0; background: none; box-shadow: none }
.sign-in-again[open] { display: grid; gap: 1rem }
.sign-in-again > .row { order: -1 }
.sign-in-again::backdrop { background: var(--background) }

.with-aside { display: grid; gap: 2rem; align-items: start; grid-template-columns: minmax(0, 1fr) }
@media (min-width: 56rem) {
  .with-aside { grid-template-columns: minmax(0, 1fr) 21rem }
}

/* The lineup is a fieldset only so that its controls can be disabled together. */
fieldset.lineup { max-width: none; grid-auto-columns: minmax(0, 1fr) }
