.timeline { display: grid; margin: 0; padding: 0; list-style: none }
li { position: relative; display: grid; grid-template-columns: 2.25rem minmax(0, 1fr); gap: .9rem; margin: 0; padding-bottom: 1.5rem }
li:last-child { padding-bottom: 0 }
li:not(:last-child)::before { content: ""; position: absolute; inset: 2.6rem auto .35rem 1.1rem; border-inline-start: 1px solid var(--border) }
li > .stack { --gap: .4rem }
.who { display: flex; flex-wrap: wrap; gap: 0 .6rem; align-items: baseline; padding-top: .3rem }
.who :global(time) { font-size: .85rem }
