@import "stet/look";

@palette { color: #23489a; gray: cool }

/* Signing in */

.sign-in { width: 100%; max-width: 24rem; margin: 12vh auto 0 }
.sign-in h1 { display: flex; align-items: center; gap: .5rem }
.signed-out { visibility: hidden }
.sign-in-again { width: 26rem; border: 0; background: none; box-shadow: none }
.sign-in-again[open] { display: grid; gap: 1rem }
.sign-in-again > .row { order: -1 }
.sign-in-again::backdrop { background: var(--background) }
fieldset[name=code] { display: contents }

/* The frame */
.me { display: flex; align-items: center; gap: .5rem; color: inherit; text-decoration: none; line-height: 1.2 }
.me small { display: block; color: var(--muted-foreground) }
.short-form { max-width: 28rem }
.duties { padding: 0; list-style: none; font-size: .85rem }
.platform-bar { margin-bottom: 1.5rem; display: flex; flex-wrap: wrap; align-items: baseline; gap: .5rem 2.5rem; border-bottom: 1px solid var(--border) }
.platform-bar nav { display: flex; gap: 1.5rem }
.platform-bar nav a { padding-block: .6rem .85rem; margin-bottom: -1px; border-bottom: 2px solid transparent; color: var(--muted-foreground); font-weight: 500; text-decoration: none }
.platform-bar nav a:hover, .platform-bar nav a[aria-current] { color: var(--foreground) }
.platform-bar nav a[aria-current] { border-color: var(--primary) }
.row-buttons { display: flex; justify-content: end; gap: .25rem }

/* Counts */
.count-form { max-width: none }
.pasted { min-height: 10rem; font-family: ui-monospace, monospace }
.matrix :is(td, th):not(:first-child) { padding-inline: .3rem }
.toolbar { align-items: end }
.running-total { margin-inline-end: auto; font-variant-numeric: tabular-nums }
.system-adder { width: 14rem }
.figure { width: 100%; min-width: 5rem; text-align: end; font-variant-numeric: tabular-nums }
.figure.unsupported { background: repeating-linear-gradient(-45deg, transparent 0 5px, var(--muted) 5px 8px) }
