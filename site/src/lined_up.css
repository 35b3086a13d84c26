.strips { display: grid; grid-template-columns: fit-content(14rem) minmax(0, 1fr) auto; margin: 1rem 0 0; padding: 0; list-style: none }
li { display: grid; grid-column: 1 / -1; grid-template-columns: subgrid; gap: 0 1rem; align-items: center; margin: 0 }
.strips .chain:has(:global(.coverage)) { padding-block: 0.3rem }
.source .name { font-weight: 700 }
.equivalent { text-align: end; white-space: nowrap; color: var(--muted-foreground) }
.equivalent b { font-family: var(--font-heading); font-size: 1.3rem; color: var(--foreground) }

.strip { position: relative; display: flex; align-self: stretch; align-items: center; padding-block: 0.3rem; direction: ltr }
.place-line { position: absolute; inset-block: 0; width: 2px; margin-left: -1px; background: var(--foreground); pointer-events: none; print-color-adjust: exact }

/* The gaps are shadows, since a border or a margin would move a stretch from its true place. */
.stretch { flex: none; overflow: hidden; min-width: 0; height: 1.9rem; min-height: 0; padding: 0; border: 0; border-radius: 0; background: var(--side); box-shadow: inset -1px 0 var(--background); color: var(--on-side); font-size: 0.8rem; font-weight: 600; print-color-adjust: exact }
.stretch:hover { filter: brightness(1.08) }
.stretch span { display: block; padding-left: 0.35rem; text-align: start }

@media (max-width: 55rem) {
  .strips { grid-template-columns: minmax(0, 1fr) auto }
  .slim span { display: none }
  .chain { grid-column: 1 / -1; padding-top: 0.4rem }
}

@media (prefers-reduced-motion: no-preference) {
  .place-line { transition: left 0.25s }
}
