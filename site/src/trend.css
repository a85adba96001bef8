/* Scrolling from the right keeps the latest counts in view on a narrow screen. */
.trend-scroller { direction: rtl; overflow-x: auto; padding-block: 1.5rem 1.75rem }
.trend { direction: ltr; position: relative; min-width: fit-content; height: 8rem; border-bottom: 1px solid var(--border) }
ol { display: flex; align-items: end; justify-content: space-around; gap: 2.75rem; height: 100%; margin: 0; padding: 0 1.25rem; list-style: none }
li { position: relative; flex: none; width: 3rem; margin: 0; border-radius: 4px 4px 0 0; background: color-mix(in srgb, var(--stranded) 35%, transparent); print-color-adjust: exact }
li.over-limit { background: var(--stranded) }
li > * { position: absolute; left: 50%; translate: -50%; white-space: nowrap; font-size: .8rem }
li > span { z-index: 1; bottom: calc(100% + 2px); padding-inline: .25rem; background: var(--background); font-weight: 600 }
time { top: calc(100% + .35rem); color: var(--muted-foreground); font-weight: 400 }
.limit-line { position: absolute; inset-inline: 0; border-top: 2px dashed var(--muted-foreground) }
.limit-key::before { content: ""; display: inline-block; width: 1.5rem; margin-inline-end: .5rem; border-top: 2px dashed var(--muted-foreground); vertical-align: middle }
