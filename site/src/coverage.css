.coverage { display: flex; flex-wrap: wrap; align-items: center; gap: 0.1rem 0.6rem; color: var(--muted-foreground); font-size: 0.8rem; font-weight: 400; white-space: normal }
.status { color: var(--foreground); font-size: inherit; font-weight: 600 }
.gaps { flex-basis: 100%; padding: 0.1rem 0.4rem; border-inline-start: 3px solid var(--warning); background: color-mix(in srgb, var(--warning) 12%, transparent); color: var(--foreground); print-color-adjust: exact }
