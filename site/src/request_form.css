h2 { font-size: 1.05rem }
#request { scroll-margin-top: 4.5rem }

.choices { display: grid; gap: 0.35rem; padding: 0; border: 0 }
.choices legend { margin-bottom: 0.4rem; padding: 0; font-size: 0.875rem; font-weight: 500 }
.choices label {
  display: flex; align-items: center; gap: 0.6rem; padding: 0.4rem 0.65rem;
  border: 1px solid var(--border); border-radius: var(--radius); line-height: 1.25; cursor: pointer;
}
.choices label:has(:checked) { border-color: var(--primary); background: color-mix(in oklab, var(--primary) 7%, transparent) }
.choices label span { flex: 1; min-width: 0; overflow-wrap: anywhere }
.choices label small { display: block; color: var(--muted-foreground); font-weight: 400 }
.choices .full span { color: var(--muted-foreground) }

.minutes { display: grid; grid-template-columns: minmax(0, 1fr) repeat(4, auto); gap: 0.35rem; align-items: start }
.minutes button { margin-top: var(--label-height); padding-inline: 0.7rem }

.forecast:not(:has(p)) { position: absolute }
.forecast p { display: flex; flex-wrap: wrap; gap: 0 0.5rem }
