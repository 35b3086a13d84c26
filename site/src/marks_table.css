.table-title { margin-bottom: 0.5rem }
.marks-table .mark-chip { background: none }
.marks-table .mark-chip.chosen { background: var(--brass); color: var(--on-brass); print-color-adjust: exact }

/* The names are pinned, so a long one wraps, or it would cover the marks. */
.marks-table .chain { width: max-content; max-width: 40vw; white-space: normal; overflow-wrap: anywhere }
.marks-table .chain:has(:global(.used)) { width: clamp(8rem, 30vw, 14rem) }

/* Columns that have scrolled past would show in the margin before the names. */
.marks-table :global(:is(th, td):first-child)::before { content: ""; position: absolute; inset-block: 0; inset-inline-end: 100%; width: 1rem; background: inherit }

/* The whole span's column stays in view while the quarters scroll. */
.pin-last :global(:is(th, td):last-child) { position: sticky; inset-inline-end: 0; background: linear-gradient(var(--row-background, transparent) 0 0) var(--background); box-shadow: inset 1px 0 var(--border), 1rem 0 var(--background) }
.pin-last :global(th), .pin-last :global(th *) { white-space: normal }
