.timeline { margin: 0; padding: 0; list-style: none }
li { display: grid; grid-template-columns: 3.6rem 2.25rem 1fr; align-items: center; position: relative }

/* The river runs behind the settlements' dots. */
li::before { content: ""; position: absolute; inset-block: 0; inset-inline-start: calc(3.6rem + 1.125rem - 5px); width: 10px; background: var(--water) }
li:first-child::before { top: 50% }
li:last-child::before { bottom: 50% }

.node { position: relative; justify-self: center }
.terminus .node { border-radius: 4px; background: var(--foreground) }
.stop .node { width: 1.5rem; height: 1.5rem; border-color: var(--background); background: var(--primary) }

.when { display: grid; text-align: end; line-height: 1.2; color: var(--muted-foreground); font-size: .875rem }
.stop .when span, .terminus .when span { color: var(--foreground); font-weight: 650 }

.what { display: flex; gap: 1rem; align-items: center; justify-content: space-between; margin-block: .2rem; padding: .5rem .9rem; border: 1px solid transparent; border-radius: var(--radius) }
.what > div { flex: 1 }
.stop .what { padding-block: .75rem; border-color: color-mix(in oklab, var(--primary) 35%, transparent); background: color-mix(in oklab, var(--primary) 7%, var(--card)) }
.behind h3 { color: var(--muted-foreground) }
.behind.stop .what { border-color: var(--border); background: none }

h3 { margin: 0; font: 600 1rem var(--font-sans) }
h3 small { color: var(--muted-foreground); font-weight: 400; white-space: nowrap }
p { margin: 0; font-size: .875rem }
.finding { color: var(--muted-foreground) }
.catches { color: var(--primary-text); font-weight: 650 }
.waits-for { display: flex; flex-wrap: wrap; gap: .25rem .5rem; align-items: center; margin-top: .4rem; font-size: .875rem }
.waits-for select { width: auto }
.remark { font-weight: 550 }
.badge { background: var(--primary); color: var(--primary-foreground) }
.tick { display: flex; gap: .5rem; align-items: center; padding-block: .5rem; cursor: pointer }

@media print { li { break-inside: avoid } .waits-for { display: none } }
