.inline-form { display: flex; flex-flow: row wrap; align-items: start }
.inline-form > :global(div) { flex: 1 1 12rem }

.inline-form > button { margin-top: var(--label-height) }

.day h3 { margin-block: 0.75rem 0.25rem; color: var(--muted-foreground); font-size: 0.875rem }
