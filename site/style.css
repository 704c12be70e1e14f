@import "stet/look";

/* Racing green, brass and the cream of a workshop manual. */
@palette { color: #1f5c3d; gray: warm }

:root {
  --racing-green: #14382a;
  --brass: #d9b968;
  --cream: #f7f1e1;
  --background: light-dark(#faf7ef, #141613);
  --radius: 6px;
  --font-size: 16px;
  --font-heading: "Iowan Old Style", "Palatino Linotype", Palatino, Georgia, serif;
  --font-stamped: ui-monospace, "SF Mono", Consolas, "DejaVu Sans Mono", monospace;
}

/* The frame */
.shell > header { background: var(--racing-green); color: var(--cream); border-bottom: 3px double var(--brass) }
.shell > header .brand { color: var(--brass); font-family: var(--font-heading) }
.shell > header > nav { background: var(--racing-green) }
.shell > header > nav > a, .shell > header button { color: var(--cream) }
.shell > header > nav > a:is(:hover, [aria-current]), .shell > header button:hover { background: #ffffff22 }
.shell > header > nav > a svg { color: var(--brass) }
.shell > header .badge { background: var(--brass); color: var(--racing-green); font-weight: 700 }
.shell > header :focus-visible { outline-color: var(--brass) }

/* The name is long, and an expert has five links beside it. */
@media (max-width: 72rem) {
  .shell > header .brand { flex: none; width: 10.5rem; font-size: .95rem; line-height: 1.1 }
}

@media (48rem <= width <= 62rem) {
  .shell > header .brand { width: auto }
  .shell > header .brand span, .shell > header > nav > a svg { display: none }
}

/* Text */
.eyebrow { font-size: .75rem; font-weight: 600; letter-spacing: .1em; text-transform: uppercase; color: var(--muted-foreground) }
.serial { font-family: var(--font-stamped); font-size: .95em; white-space: nowrap }
.prose { white-space: pre-wrap; overflow-wrap: anywhere; line-height: 1.6 }
h1, h2, h3, h5 { font-family: var(--font-heading); overflow-wrap: anywhere }
h2 { font-size: 1.35rem }
h3, h5 { font-size: 1.2rem }
.stack > p, .stack > blockquote { margin-block: 0 }
blockquote { padding-inline-start: 1rem; border-inline-start: 3px solid var(--brass); color: inherit }
.alert { max-width: none }
.list small { white-space: normal; overflow-wrap: anywhere }
.list small.warning { color: light-dark(#8a5300, #f0bd6a) }
td > a.row-link, td > span > a.row-link { color: var(--primary-text); font-weight: 500 }

/* Answers */
.answer { border-inline-start: 4px solid var(--primary) }
.answer.stale { border-inline-start-color: var(--destructive) }
.answer :is(h3, h5) a { color: inherit; text-decoration: none }
.answer :is(h3, h5) a:hover { text-decoration: underline }
.badge.part { white-space: normal; overflow-wrap: anywhere }
.holds-for .serial { padding: .1em .45em; border-radius: 3px; background: light-dark(#f1e4b8, #453a17) }

/* Layout */
.flow > section { border-color: var(--brass) }
.beside { display: grid; grid-template-columns: minmax(0, 1fr) 22rem; gap: 2.5rem; align-items: start }
.roomy { --gap: 1.75rem }
.roomy > * { --gap: .75rem }
.assemblies > li { flex-wrap: wrap }
.assemblies > li > div { flex: 1 1 14rem }
.plates { display: grid; grid-template-columns: repeat(auto-fill, minmax(min(20rem, 100%), 1fr)); gap: 1.25rem }
.plates > a { display: grid; border-radius: 10px; text-decoration: none }
.plates > a:hover { filter: brightness(1.05) }

@media (max-width: 56rem) {
  .beside { grid-template-columns: minmax(0, 1fr); gap: 1.5rem }
  .aside-first > aside { order: -1; max-width: 26rem }
}

/* A car's numbers stay in view while an expert writes. */
@media (min-width: 56.01rem) {
  .aside-first > aside { position: sticky; top: 4.5rem }
}

/* Forms */
.fields { display: grid; grid-template-columns: repeat(auto-fit, minmax(min(12.5rem, 100%), 1fr)); gap: 1rem }
textarea[rows="7"] { min-height: 10rem }
.long-form { max-width: 52rem }
.short-form { max-width: 28rem }

/* Signing in */
.sign-in { width: 100%; max-width: 24rem; margin-inline: auto }
.signed-out { visibility: hidden }
.sign-in-again { width: 26rem; border: 0; background: none; box-shadow: none }
.sign-in-again[open] { display: grid; gap: 1rem }
.sign-in-again > .row { order: -1 }
.sign-in-again::backdrop { background: var(--background) }
fieldset[name=code] { display: contents }
