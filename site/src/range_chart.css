figure { display: grid; gap: .6rem; min-width: 0; margin: 0 }
figcaption { color: var(--foreground); font-size: 1rem; font-weight: 600; text-align: start }
.scroller { position: relative; overflow-x: auto }
.line { display: flex; min-width: min-content }
.name { flex: none; align-self: center; width: min(12rem, 34vw); padding: .35rem .75rem .35rem 0; font-size: .9rem; line-height: 1.25; overflow-wrap: anywhere }
.band { display: grid; flex: 1 0 4.75rem; align-content: center; border-inline-start: 1px solid var(--border) }
.heading { padding: .3rem .4rem; font-family: var(--font-stamped); font-size: .8rem; line-height: 1.3; overflow-wrap: anywhere }
.heading small { color: var(--muted-foreground); font-size: .7rem }
.crowded { background: light-dark(#fbe6bd, #45330f) }
.covered::before { content: ""; height: .8rem; margin-inline-start: -1px; background: light-dark(#a39c88, #7d7866); print-color-adjust: exact }
.own .covered::before { background: var(--primary) }
