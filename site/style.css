@import "stet/look";

@palette { color: #0b6b62; gray: warm }

:root {
  --font-heading: "Iowan Old Style", "Palatino Linotype", Palatino, Georgia, serif;
  --water: light-dark(#b9dce0, #1f4750);
  --counted: light-dark(#3f9a6b, #4fb47f);
  --absent: light-dark(#eaa22c, #e8a93f);
  --silent: light-dark(#c8443a, #ee7b70);
  --unknown: light-dark(#cfcac0, #57534c);
}

/* The frame */
.me { display: flex; align-items: center; gap: .5rem; color: inherit; text-decoration: none }
.fields { display: grid; gap: 1rem; grid-template-columns: repeat(auto-fit, minmax(9.5rem, 1fr)) }
.refused { max-width: 36rem; margin: 4rem auto; padding-inline: 1rem }
.short-form { max-width: 28rem }

/* Signing in */
.doorway { display: grid; min-height: 100dvh; grid-template-rows: auto 1fr }
.doorway > aside { display: grid; gap: 1rem; align-content: center; padding: clamp(1.5rem, 5vw, 5rem); background: #0a3d39; color: #cfe8e1 }
.doorway > aside svg { width: 3rem; height: 3rem; color: #f2b84b }
.doorway > aside p { margin: 0; max-width: 28rem; font-size: 1.1rem }
.doorway > aside .motto { font: 600 clamp(1.8rem, 4vw, 3.2rem) / 1.1 var(--font-heading); color: white }
@media (width > 52rem) {
  .doorway { grid-template: 1fr / 1fr 1fr }
  .doorway > main { align-self: center }
}
.sign-in { width: 100%; max-width: 24rem; margin-inline: auto }
.signed-out { visibility: hidden }
.sign-in-again { width: 26rem; border: 0; background: none; box-shadow: none }
.sign-in-again[open] { display: grid; gap: 1rem }
.sign-in-again > .row { order: -1 }
.sign-in-again::backdrop { background: var(--background) }

.river-cards { display: grid; margin-top: 2rem; gap: 1.25rem; grid-template-columns: repeat(auto-fill, minmax(min(19rem, 100%), 1fr)); padding: 0; list-style: none }

/* A river's screens */
.river-nav { display: flex; margin-block: .5rem 1.75rem; gap: 1.5rem; border-bottom: 1px solid var(--border); overflow-x: auto }
.river-nav a { padding-block: .6rem; border-bottom: 2px solid transparent; color: var(--muted-foreground); font-weight: 500; text-decoration: none; white-space: nowrap }
.river-nav a[aria-current] { border-color: var(--primary); color: var(--foreground) }
.river-nav + .stats > div { padding-top: 0; border-top: 0 }
.top { --gap: 2.5rem; --column-width: 21rem; align-items: start }
.top > * { --gap: 1rem }
.logbook { max-width: 48rem; overflow-wrap: anywhere }
.logbook svg { color: var(--primary-text) }
.note { display: block; color: var(--muted-foreground); font-weight: 400 }
.groups { margin: 0; padding: 0; list-style: none }
.groups li { margin: 0 }
.group-row { display: grid; grid-template-columns: 5.5rem minmax(0, 1fr) auto; gap: .5rem; align-items: start }
.group-row button { margin-top: 1.6rem }
.preview { --gap: .25rem }
td dialog { text-align: start }
.fields.pair { grid-template-columns: 1fr 1fr }
.badge.sample { font-family: var(--font-sans); letter-spacing: normal; vertical-align: middle }
.apart { margin-inline-end: auto }

/* A settlement's dot on the river */
.node { display: block; box-sizing: border-box; width: 1.1rem; height: 1.1rem; border: 3px solid var(--background); border-radius: 50%; print-color-adjust: exact }
.node-all_counted, .node-revisited { background: var(--counted) }
.node-some_absent { background: var(--absent) }
.node-stop_approved { border-color: var(--primary); background: var(--absent) }
.node-not_reached { border-color: var(--unknown); background: var(--background) }
.node-passed_over { border-color: var(--silent); background: var(--background) }

/* The return trip */
.return-trip { display: grid; gap: 1.5rem 3rem; align-items: start }
@media screen and (width > 52rem) {
  .return-trip { grid-template-columns: 21rem minmax(0, 44rem) }
  .plan { position: sticky; top: 5rem }
}
@media print { .plan button { display: none } }
.plan button { width: 100% }
.catch { color: var(--muted-foreground) }
.catch strong { font: 600 2.6rem / 1 var(--font-heading); color: var(--foreground) }
.spare-days { display: flex; flex-wrap: wrap; gap: 4px }
.spare-days span { flex: 1 0 .9rem; height: 1.6rem; border-radius: 4px }
.day-stop { background: var(--primary) }
.day-wait { background: repeating-linear-gradient(135deg, var(--absent) 0 4px, color-mix(in oklab, var(--absent) 45%, transparent) 4px 8px) }
.day-free { box-shadow: inset 0 0 0 2px var(--unknown) }
.spare-days .over { background: var(--silent) }
.facts { display: grid; gap: .35rem; margin: 0; font-size: .9rem }
.facts > div { display: flex; justify-content: space-between; gap: 1rem }
.facts dt { display: flex; align-items: center; gap: .5rem; color: var(--muted-foreground) }
.facts dd { margin: 0; font-weight: 550 }
.facts i { width: .8rem; height: .8rem; border-radius: 3px }

/* Entries that haven't reached the server */
.unsent { position: sticky; top: 4.25rem; z-index: 5; display: flex; gap: .75rem; align-items: center; background: color-mix(in oklab, var(--absent) 22%, var(--background)); box-shadow: 0 2px 8px #0003 }
.outbox.waiting { margin-block: .75rem 1.5rem; padding-inline: 1rem }
.outbox { display: flex; gap: .75rem; align-items: start }
.outbox > svg { flex: none; margin-top: .2rem }
.outbox > div { display: grid; gap: .25rem }
.outbox p { margin: 0; overflow-wrap: anywhere }
.outbox .row { margin-top: .25rem }
