@import "stet/look";

@palette { color: #23489a; gray: cool }

/* Signing in */

.sign-in { width: 100%; max-width: 24rem; margin: 12vh auto 0 }
.sign-in h1 { display: flex; align-items: center; gap: .5rem }
.signed-out { visibility: hidden }
.sign-in-again { width: 26rem; border: 0; background: none; box-shadow: none }
.sign-in-again[open] { display: grid; gap: 1rem }
.sign-in-again > .row { order: -1 }
.sign-in-again::backdrop { background: var(--background) }

/* The frame */
.me { display: flex; align-items: center; gap: .5rem; color: inherit; text-decoration: none; line-height: 1.2 }
.me small { display: block; color: var(--muted-foreground) }
.short-form { max-width: 28rem }
.people > li { align-items: center; column-gap: .75rem }
.history { overflow-wrap: anywhere }
.duties { display: grid; gap: .35rem; padding: 0; list-style: none; font-size: .85rem }
.platform-bar { margin-bottom: 1.5rem; display: flex; flex-wrap: wrap; align-items: baseline; gap: .5rem 2.5rem; border-bottom: 1px solid var(--border) }
.platform-bar nav { display: flex; gap: 1.5rem }
.platform-bar nav a { padding-block: .6rem .85rem; margin-bottom: -1px; border-bottom: 2px solid transparent; color: var(--muted-foreground); font-weight: 500; text-decoration: none }
.platform-bar nav a:hover, .platform-bar nav a[aria-current] { color: var(--foreground) }
.platform-bar nav a[aria-current] { border-color: var(--primary) }
.row-buttons { display: flex; justify-content: end; gap: .25rem }

/* Counts */
.count-form { max-width: none }
.pasted { min-height: 10rem; font-family: ui-monospace, monospace }
.matrix { max-height: 65vh }

/* The grid leaves room for the total and Save, which stay in view even if a notice takes that. */
.count-form .matrix { max-height: max(14rem, 100dvh - 25.75rem) }
.count-form:has(.short-pages) .matrix { max-height: max(14rem, 100dvh - 29rem) }
@media (width >= 60rem) {
  .count-form > footer { position: sticky; bottom: 0; z-index: 5; margin-block: -.5rem; padding-block: .5rem; background: var(--background) }
  html:has(.count-form) { scroll-padding-bottom: 4rem }
}
.matrix :is(td, th):not(:first-child) { padding-inline: .3rem }
.toolbar { align-items: end }
.running-total { align-self: center; margin-inline-end: auto; font-variant-numeric: tabular-nums }
.system-adder { width: 14rem }
.figure { width: 100%; min-width: 5rem; text-align: end; font-variant-numeric: tabular-nums }
.figure.unsupported { background: repeating-linear-gradient(-45deg, transparent 0 5px, var(--muted) 5px 8px) }

/* The three groups. Their colors differ in lightness too, for those who can't tell hues apart. */
:root { --stranded: light-dark(#b4233c, #f0627a) }
.group-unaffected { --tone: light-dark(#a9bbd8, #4f6288) }
.group-can_update { --tone: light-dark(#eaa928, #e5b04a) }
.group-stranded { --tone: var(--stranded) }
.split-bar { display: flex; gap: 2px; min-width: 4rem; height: .6rem }
.split-bar > span { flex-basis: 0; min-width: 3px; border-radius: 2px; background: var(--tone); print-color-adjust: exact }
.split-figures { display: grid; grid-template-columns: repeat(3, 1fr); gap: 1rem; margin: 0 }
.split-figures dt { color: var(--foreground); font-weight: 500 }
.split-figures dd { margin: 0 }
.split-figures .size { font-size: clamp(1.25rem, 5vw, 1.9rem); font-weight: 650; line-height: 1.3; font-variant-numeric: tabular-nums }
.split-figures .muted { font-size: .85rem }
.split-figures dt::before, .legend li::before { content: ""; display: inline-block; width: .65rem; height: .65rem; margin-inline-end: .4rem; border-radius: 2px; background: var(--tone) }
.legend, .stranded-phones { display: flex; flex-wrap: wrap; align-items: center; gap: .4rem; margin: 0; padding: 0; list-style: none }
.legend { column-gap: 1rem }
.square[class*=group-] { display: block; padding: .3rem .5rem; border-radius: 4px; background: color-mix(in srgb, var(--tone) 30%, transparent); print-color-adjust: exact }
.square.group-stranded { background: var(--tone); color: light-dark(white, #1b0509); font-weight: 600 }

/* The plan */
.facts > div { padding-top: 0; border-top: 0 }
.facts dd:first-of-type a { color: inherit; text-decoration: none }
.planner { margin-top: 2rem; display: grid; grid-template-columns: repeat(auto-fit, minmax(min(26rem, 100%), 1fr)); align-items: start; gap: 2rem 2.5rem }
.choices h2 { margin-bottom: .5rem }
.choices .long { max-height: 37.5rem }
.impact { position: sticky; top: 4.5rem }
.choices td:nth-child(2) { width: 26% }
.choice-name { display: flex; flex-wrap: wrap; align-items: center; gap: .3rem }
.choice-name button { width: auto; text-align: start; min-width: 2.4rem; font-weight: 600 }
@media (width < 30rem) { .choices :is(th, td):nth-child(2) { display: none } }
.over-limit { color: var(--destructive); font-weight: 600 }
:is(.impact, .platform) .split-bar { height: 1.5rem }
.actions { justify-content: end; align-items: end }
.actions .day { margin-inline-end: auto }
.actions:not(:has(button)) { display: none }
.proposals, .raises { display: grid; gap: .5rem; margin-top: 1.5rem; padding: 0; list-style: none }
:is(.proposals, .raises) > li { display: flex; flex-wrap: wrap; align-items: center; gap: .5rem .75rem; padding: .75rem 1rem; border-inline-start: 3px solid var(--primary) }
.proposal, .raise { flex: 1 1 14rem; min-width: 0; overflow-wrap: anywhere }
:is(.proposal, .raise) p { margin: 0 }
:is(.proposal, .raise) a { margin-inline-end: .6rem; font-weight: 600 }
.raises > li > svg { flex: none; width: 1.5rem; height: 1.5rem; color: var(--primary) }
.raises > .held { --primary: var(--stranded); background: color-mix(in srgb, var(--stranded) 9%, transparent) }
.raise .muted { display: inline-block }
.raise .problem { font-weight: 500 }
.put-off { display: flex; flex-wrap: wrap; align-items: start; justify-content: end; gap: .5rem .75rem; max-width: none; margin-top: .75rem }
.put-off label { display: flex; align-items: center; justify-content: end; gap: .5rem }
.put-off input { width: 4.5rem }
.put-off .form-error { flex-basis: 100%; max-width: none }
dialog.confirm p { max-height: 60dvh; overflow-y: auto; white-space: pre-line }
.by-schedule { display: grid; flex: none; place-items: center; width: 2rem; height: 2rem; color: var(--muted-foreground) }

/* The overview */
.platforms { display: grid; grid-template-columns: repeat(auto-fit, minmax(min(24rem, 100%), 1fr)); align-items: start; gap: 1.5rem }
.platform .raises { margin: 0 }
.platform h2 { font-size: 1.35rem }
.journey { display: flex; align-items: end; gap: 1.5rem; color: var(--muted-foreground) }
.journey p { margin: 0 }
.journey strong { display: block; color: var(--foreground); font-size: 2.5rem; line-height: 1.15 }
.journey svg { flex: none; width: 1.5rem; height: 1.5rem; margin-bottom: .7rem }
.platform .split-figures .size { font-size: 1.25rem }
.next-steps { display: grid; gap: .4rem; margin: 0; padding: 0; list-style: none }
.next-steps:not(:has(li)) { display: none }
.next-steps li { margin: 0 }
.next-steps a { display: flex; align-items: center; justify-content: space-between; padding: .65rem .85rem; border-radius: var(--radius); background: color-mix(in srgb, var(--primary) 10%, transparent); font-weight: 500; text-decoration: none }
