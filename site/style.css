@import "stet/look";

@palette { color: #23489a; gray: cool }

/* Signing in */

.sign-in { width: 100%; max-width: 24rem; margin: 12vh auto 0 }
.sign-in h1 { display: flex; align-items: center; gap: .5rem }
.signed-out { visibility: hidden }
.sign-in-again { width: 26rem; border: 0; background: none; box-shadow: none }
.sign-in-again[open] { display: grid; gap: 1rem }
.sign-in-again > .row { order: -1 }
.sign-in-again::backdrop { background: var(--background) }
fieldset[name=code] { display: contents }

/* The frame */
.me { display: flex; align-items: center; gap: .5rem; color: inherit; text-decoration: none; line-height: 1.2 }
.me small { display: block; color: var(--muted-foreground) }
.short-form { max-width: 28rem }
.duties { padding: 0; list-style: none; font-size: .85rem }
