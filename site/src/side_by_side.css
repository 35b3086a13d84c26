.equivalents { --histogram-height: 5.5rem }
.equivalents > li { padding: 0.9rem 1rem }
.equivalents > li.source { border-color: var(--brass); box-shadow: 0 0 0 1px var(--brass) }
.equivalents header { align-items: start }
h3 { font-size: 1rem; overflow-wrap: anywhere }
h3 button { font: inherit; text-align: start }
h3 button:hover { text-decoration: underline }
.equivalent { white-space: nowrap; color: var(--muted-foreground); line-height: 1 }
.equivalent b { font-family: var(--font-heading); font-size: 2.1rem; color: var(--foreground) }

.share-figures { display: grid; grid-template-columns: repeat(3, 1fr); gap: 0.5rem; margin: 0 }
dt { display: flex; align-items: center; gap: 0.35rem; font-size: 0.8rem; font-weight: 400; color: var(--muted-foreground) }
dt::before { content: ""; width: 0.6rem; height: 0.6rem; border-radius: 2px; background: var(--side); print-color-adjust: exact }
dd { margin: 0; font-size: var(--figure-size, 1rem); font-weight: 600; font-variant-numeric: tabular-nums }
