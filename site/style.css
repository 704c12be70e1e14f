@import "stet/look";

/* Racing green, brass and the cream of a workshop manual. */
@palette { color: #1f5c3d; gray: warm }

:root {
  --racing-green: #14382a;
  --brass: #d9b968;
  --cream: #f7f1e1;
  --background: light-dark(#faf7ef, #141613);
  --radius: 6px;
  --font-size: 16px;
  --font-heading: "Iowan Old Style", "Palatino Linotype", Palatino, Georgia, serif;
  --font-stamped: ui-monospace, "SF Mono", Consolas, "DejaVu Sans Mono", monospace;
}

/* The frame */
.shell > header { background: var(--racing-green); color: var(--cream); border-bottom: 3px double var(--brass) }
.shell > header .brand { color: var(--brass); font-family: var(--font-heading) }
.shell > header > nav { background: var(--racing-green) }
.shell > header > nav > a, .shell > header button { color: var(--cream) }
.shell > header > nav > a:is(:hover, [aria-current]), .shell > header button:hover { background: #ffffff22 }
.shell > header > nav > a svg { color: var(--brass) }
.shell > header :focus-visible { outline-color: var(--brass) }

/* Text */
.eyebrow { font-size: .75rem; font-weight: 600; letter-spacing: .1em; text-transform: uppercase; color: var(--muted-foreground) }
.serial { font-family: var(--font-stamped); font-size: .95em; white-space: nowrap }

/* Forms */
.short-form { max-width: 28rem }

/* Signing in */
.sign-in { width: 100%; max-width: 24rem; margin-inline: auto }
.signed-out { visibility: hidden }
.sign-in-again { width: 26rem; border: 0; background: none; box-shadow: none }
.sign-in-again[open] { display: grid; gap: 1rem }
.sign-in-again > .row { order: -1 }
.sign-in-again::backdrop { background: var(--background) }
fieldset[name=code] { display: contents }
