.settings { display: flex; flex-wrap: wrap; align-items: end; gap: 0.75rem 1.5rem }
.settings > label { padding-block: 0.45rem }
