.welcome { display: grid; grid-template-columns: 1.15fr 1fr; min-height: 100dvh }
.welcome > * { display: grid; align-content: center; gap: 1.25rem; padding: clamp(1.5rem, 6vw, 5.5rem) }
section { background: var(--racing-green); color: var(--cream); border-inline-end: 4px double var(--brass) }
h1 { font-size: clamp(2.2rem, 4.4vw, 3.6rem); line-height: 1.05 }
.eyebrow { color: var(--brass) }
.lead { font-size: 1.15rem; max-width: 34rem }
ol { display: grid; gap: .5rem; margin: 0; padding-inline-start: 1.4rem }
li::marker { color: var(--brass); font-family: var(--font-heading); font-weight: 700 }

@media (max-width: 50rem) {
  .welcome { grid-template-columns: 1fr }
  section { border-inline-end: 0 }
}
