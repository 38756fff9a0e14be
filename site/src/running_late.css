.delay { display: grid; grid-template-columns: minmax(0, 1fr) auto; align-items: start; gap: 0.75rem }
.delay > button { margin-block-start: 1.7rem }
.delay > button ~ * { grid-column: 1 / -1 }
.delay label { white-space: nowrap }
.list p { margin: 0 }
.alert:focus { outline: none }
