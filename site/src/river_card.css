h2 { font: 600 1.4rem var(--font-heading) }
h2 a { color: inherit; text-decoration: none }
h2 a:hover { text-decoration: underline }
.button { margin-top: auto }

/* The settlements, from the port upward. On a long river their dots overlap. */
.course { display: grid; grid-auto-flow: column; grid-auto-columns: minmax(0, 1fr); place-items: center; height: 1.5rem; padding-inline: .5rem; border-radius: 1rem; background: var(--water) }
