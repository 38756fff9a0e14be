article { display: flex; flex-direction: column }
article.retired { background: none; border-style: dashed }
ul { display: grid; gap: 0.6rem; margin: 0; padding: 0; list-style: none }
li { display: grid; grid-template-columns: 1fr auto; gap: 0.2rem 0.75rem }
.track { grid-column: 1 / -1; height: 0.4rem; border-radius: 1rem; background: var(--muted) }
.bar { height: 100%; border-radius: inherit; background: var(--primary) }
.muted .bar { background: var(--muted-foreground) }
footer { margin-top: auto }
