.usage label { display: flex; align-items: center; gap: 0.7rem; cursor: pointer }
.usage input { flex: none; width: 1.3rem; height: 1.3rem; margin: 0 }
.usage:has(:checked) { border-color: var(--primary) }
.usage label:only-child { grid-column: 1 / -1 }
