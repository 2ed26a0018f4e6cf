figure { margin: 1.75rem 0; padding-inline: 0; overflow: hidden }
figcaption { display: flex; flex-wrap: wrap; gap: .25rem 1rem; padding-inline: 1.25rem; color: var(--muted-foreground); font-size: .85rem }
figcaption > :first-child { margin-inline-end: auto }
.key { display: flex; gap: .4rem; align-items: center }
.key i { width: .75rem; height: .75rem; border-radius: 3px }

.counted { background: var(--counted) }
.absent { background: var(--absent) }
.unreported { background: repeating-linear-gradient(135deg, var(--unknown) 0 3px, transparent 3px 6px) }

/* A long river scrolls sideways. */
.reach { display: flex; overflow-x: auto }
.landing { display: flex; flex: 1 0 5.25rem; flex-direction: column; align-items: stretch; justify-content: start; gap: 0; min-width: 0; height: auto; padding: 0 0 .4rem; text-align: center; white-space: normal }
.landing:hover { background: var(--muted) }

.plot { display: flex; flex-direction: column; align-items: center; justify-content: end; height: 8rem }
.count { color: var(--muted-foreground); font-size: .75rem; white-space: nowrap }
.count b { color: var(--foreground); font-size: .85rem }
.bar { display: flex; flex: none; flex-direction: column; width: 1.9rem; min-height: 4px; border-radius: 5px 5px 2px 2px; overflow: hidden }

.water { position: relative; display: grid; place-items: center; height: 2.75rem }
.water svg { position: absolute; inset: 0; width: 100%; height: 100%; overflow: visible }
.water path { fill: none; stroke: var(--water); stroke-width: 16px; stroke-linecap: round; vector-effect: non-scaling-stroke }
.node { z-index: 1 }

.name { padding-inline: .25rem; font-size: .8rem; font-weight: 550; line-height: 1.2; overflow-wrap: anywhere }
small { color: var(--muted-foreground); font-size: .75rem }
