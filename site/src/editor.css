.drop { display: grid; gap: 0.5rem }
textarea { height: 9rem; field-sizing: fixed; font-family: ui-monospace, monospace; white-space: pre }
.preview:empty { display: none }
.delete { margin-inline-end: auto }

/* The rows are listed beside the text if there's room, and otherwise below it. */
.editor { width: 54rem; max-width: calc(100vw - 2rem); padding-bottom: 0; scroll-padding-bottom: 5rem }
.halves { display: grid; grid-template-columns: repeat(auto-fit, minmax(min(20rem, 100%), 1fr)); align-items: start; gap: 1rem 1.5rem }

/* The buttons stay in view when the dialog is taller than the screen. */
footer { position: sticky; bottom: 0; z-index: 5; padding-bottom: 1rem; background: var(--popover) }
