.histogram { display: flex; gap: 3px; height: var(--histogram-height, 6.5rem) }
.column { flex: 1; display: grid; grid-template-rows: 1fr auto; min-width: 0; text-align: center }
.column > span { padding-top: 0.2rem; font-size: 0.75rem; color: var(--muted-foreground) }
.column.side-at > span { font-weight: 700; color: var(--foreground) }
.track { position: relative; border-bottom: 1px solid var(--border) }
.bar { position: absolute; inset: auto 0 0; min-height: 2px; border-radius: 3px 3px 0 0; background: var(--side); print-color-adjust: exact }
.bar.none { min-height: 0 }

@media (prefers-reduced-motion: no-preference) {
  .bar { transition: height 0.25s, background-color 0.25s }
}
