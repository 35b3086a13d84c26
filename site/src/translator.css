.picker { display: grid; grid-template-columns: repeat(3, minmax(0, 1fr)); gap: 1.25rem 2.5rem; align-items: center; --histogram-height: 9rem; --gap: 0.75rem }
.marks { display: grid; grid-auto-flow: column; grid-auto-columns: 1fr; gap: 3px }
.marks button { min-width: 0; height: 2.5rem; padding: 0; font-weight: 600 }
.marks button[aria-pressed=true] { border-color: var(--brass); background: var(--brass); color: var(--on-brass) }
.reading { --figure-size: 1.35rem }
.reading h2 { font-family: var(--font-heading); font-size: 1.4rem }
.reading :is(h2, p) { margin: 0 }

@media (max-width: 55rem) {
  .picker { grid-template-columns: minmax(0, 1fr); --histogram-height: 6rem }
}
