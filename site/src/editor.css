.drop { display: grid; gap: 0.5rem }
textarea { height: 9rem; field-sizing: fixed; font-family: ui-monospace, monospace; white-space: pre }
.preview:empty { display: none }
.delete { margin-inline-end: auto }
