.timeline { display: block; padding: 0.75em 1.25em 1em 1em }
.lane { display: grid; grid-template-columns: 7.5em minmax(0, 1fr); gap: 0.75em; align-items: center }
.name { overflow: hidden; font-size: 0.85em; font-weight: 500; text-overflow: ellipsis; white-space: nowrap }

.hours { position: relative; height: 1.5em }
.hours span { position: absolute; color: var(--muted-foreground); font-size: 0.75em; white-space: nowrap }

.track { position: relative; height: 2em; isolation: isolate }
.track > span { position: absolute }
.before-air { inset-block: 0.2em; left: 0; background: var(--muted) }
.tick { inset-block: 0; border-left: 1px solid var(--border) }
.now { z-index: 1; inset-block: 0; border-left: 2px solid #ff3b30 }

/* A bar shows faintly through this, where its story is paused. */
.shade {
  inset-block: 0; min-width: 2px;
  background:
    repeating-linear-gradient(135deg, color-mix(in oklab, var(--muted-foreground) 55%, transparent) 0 1px, transparent 1px 6px),
    color-mix(in oklab, var(--card) 65%, transparent);
}

.flag { z-index: 1; inset-block: 0.2em; width: 0.7em; border-left: 2px solid var(--foreground) }
.flag::after {
  content: ""; display: block; width: 0.6em; height: 0.7em;
  background: var(--foreground); clip-path: polygon(0 0, 100% 50%, 0 100%);
}

.bar {
  display: flex; align-items: center; inset-block: 0.27em; min-width: 3px; overflow: hidden; border-radius: 0.35em; outline: 1px solid var(--card);
  background: color-mix(in oklab, var(--primary-text) 32%, var(--card)); color: var(--foreground);
  font-size: 0.75em; font-weight: 550;
}
/* The name stands on a strip of its bar's color, above any break's shading. */
.slug {
  z-index: 1; overflow: hidden; margin-inline-start: 0.2em; padding-inline: 0.3em; border-radius: 0.25em;
  background: inherit; line-height: 1.35; text-overflow: ellipsis; white-space: nowrap;
}
.bar.mine { background: var(--primary); color: var(--primary-foreground) }
.bar.started { background: var(--foreground); color: var(--card) }
.bar.late { background: #c81e1e; color: #fff }

@media (max-width: 40rem) {
  .lane { grid-template-columns: 5.5em minmax(0, 1fr); gap: 0.25em }
  .name { font-size: 0.75em }
  .hours span:not(:nth-child(3n + 1)) { display: none }
  .slug { display: none }
}
