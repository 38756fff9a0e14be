.place { min-width: 1.5rem; color: var(--muted-foreground); font-variant-numeric: tabular-nums }
.score { color: var(--primary-text); font-size: 1.15rem; font-weight: 700 }
.phrases { display: flex; flex-wrap: wrap; align-items: center; gap: 0.25rem }
.prompt { color: var(--primary-text) }
