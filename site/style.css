@import "stet/look";

@palette { color: #0b6b62; gray: warm }

:root { --font-heading: "Iowan Old Style", "Palatino Linotype", Palatino, Georgia, serif }

/* The frame */
.me { display: flex; align-items: center; gap: .5rem; color: inherit; text-decoration: none }
.fields { display: grid; gap: 1rem; grid-template-columns: repeat(auto-fit, minmax(9.5rem, 1fr)) }
.short-form { max-width: 28rem }

/* Signing in */
.doorway { display: grid; min-height: 100dvh; grid-template-rows: auto 1fr }
.doorway > aside { display: grid; gap: 1rem; align-content: center; padding: clamp(1.5rem, 5vw, 5rem); background: #0a3d39; color: #cfe8e1 }
.doorway > aside svg { width: 3rem; height: 3rem; color: #f2b84b }
.doorway > aside p { max-width: 28rem; font-size: 1.1rem }
.doorway > aside .motto { font: 600 clamp(1.8rem, 4vw, 3.2rem) / 1.1 var(--font-heading); color: white }
@media (width > 52rem) {
  .doorway { grid-template: 1fr / 1fr 1fr }
  .doorway > main { align-self: center }
}
.sign-in { width: 100%; max-width: 24rem; margin-inline: auto }
.signed-out { visibility: hidden }
.sign-in-again { width: 26rem; border: 0; background: none; box-shadow: none }
.sign-in-again[open] { display: grid; gap: 1rem }
.sign-in-again > .row { order: -1 }
.sign-in-again::backdrop { background: var(--background) }
fieldset[name=code] { display: contents }

/* A river's screens */
.river-nav { display: flex; gap: 1.5rem; border-bottom: 1px solid var(--border); overflow-x: auto }
.river-nav a { padding-block: .6rem; border-bottom: 2px solid transparent; color: var(--muted-foreground); font-weight: 500; text-decoration: none; white-space: nowrap }
.river-nav a[aria-current] { border-color: var(--primary); color: var(--foreground) }
.top { align-items: start }
.note { display: block; color: var(--muted-foreground); font-weight: 400 }
.fields.pair { grid-template-columns: 1fr 1fr }
.apart { margin-inline-end: auto }
