@import "stet/look";

@palette { color: #1f4e79; gray: warm }

:root {
  --font-heading: "Iowan Old Style", "Palatino Linotype", Palatino, Georgia, serif;
  --brass: light-dark(#d9992b, #e0ab4f);
  --on-brass: #1c1403;
}

.brand, .wordmark { font-family: var(--font-heading) }
.brand svg, .wordmark svg { color: var(--brass) }
.chain-name { font-weight: 600 }
td small { display: block; color: var(--muted-foreground) }
.span-picker { display: grid; grid-template-columns: repeat(2, minmax(0, 9.5rem)); gap: 0.75rem }
.awaited { display: block }
.alert { max-width: none }
.short-form { max-width: 28rem }

/* A long name mustn't make the page scroll sideways. */
h1 { overflow-wrap: anywhere }
.shell > header > .row { flex-wrap: nowrap; min-width: 0 }
.own-account { flex-shrink: 1; min-width: 0 }
.own-account .wide-only { overflow: hidden; text-overflow: ellipsis }

/* Signing in */
.lobby { padding-top: 10vh; max-width: 30rem }
.lobby > hgroup { text-align: center }
.wordmark { display: grid; justify-items: center; gap: 0.5rem; font-size: 1.7rem; color: var(--foreground) }
.wordmark svg { width: 2.75rem; height: 2.75rem }
.sign-in { width: 100%; max-width: 24rem; margin-inline: auto }
.signed-out { visibility: hidden }
.sign-in-again { width: 26rem; border: 0; background: none; box-shadow: none }
.sign-in-again[open] { display: grid; gap: 1rem }
.sign-in-again > .row { order: -1 }
.sign-in-again::backdrop { background: var(--background) }

/* A grid of cards, each with a heading and a badge along its top. */
.cards { display: grid; grid-template-columns: repeat(auto-fill, minmax(16rem, 1fr)); gap: 1rem; padding: 0; list-style: none }
.cards > li { position: relative; display: flex; flex-direction: column; gap: 0.6rem; margin: 0 }
.cards header { display: flex; align-items: center; justify-content: space-between; gap: 0.5rem }
.cards :is(h2, h3, p) { margin: 0 }
.cards .card-foot { margin-top: auto }
.cards > li:has(.card-link):hover { border-color: var(--ring) }
.card-link { color: inherit; text-decoration: none }
.card-link::after { content: ""; position: absolute; inset: 0 }
.progress .histogram { --histogram-height: 2.9rem; width: 13rem; margin-top: 0.35rem }

/* Every drawing colors a mark by which side of the chosen one it's on. */
.side-below { --side: light-dark(#b4c6d8, #44586d); --on-side: var(--foreground) }
.side-at { --side: var(--brass); --on-side: var(--on-brass) }
.side-above, .side-plain { --side: light-dark(#35628c, #84add4); --on-side: var(--background) }

/* A chain's counts */
.with-aside { display: grid; grid-template-columns: minmax(0, 3fr) minmax(0, 2fr); gap: 2rem; align-items: start }
.with-aside aside { --histogram-height: 10rem }
.with-aside form { max-width: none }
.with-aside footer { align-items: center }
.with-aside footer p { margin: 0 auto 0 0 }
.shares input { width: 100%; min-width: 4.5rem; max-width: 8rem; text-align: end }
.mark-chip { display: inline-grid; place-items: center; width: 1.9rem; height: 1.9rem; border-radius: 50%; background: var(--secondary); font-weight: 600 }

/* A list's small lines are usually cut short, but these tell accounts apart. */
.history small { white-space: normal; overflow-wrap: anywhere }

/* Counts that weren't saved, and aren't in a form */
.draft:has(dl) { padding: 0.75rem 1rem; border: 1px solid var(--brass); border-radius: var(--radius) }
.draft dl { display: grid; grid-template-columns: auto minmax(0, 1fr); gap: 0.25rem 1rem; align-items: baseline }
.draft :is(dt, dd) { margin: 0 }

@media (max-width: 55rem) {
  .with-aside { grid-template-columns: minmax(0, 1fr) }
}
