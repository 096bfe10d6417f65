.progress { display: grid; grid-template-columns: 1fr auto; align-items: center; gap: 0.25rem }
.progress p { margin: 0; font-size: 0.9rem }
.progress span, .truth { white-space: nowrap }
progress { grid-column: 1 / -1; width: 100%; height: 4px }

.damage { margin: 0; font-size: 0.9rem; color: #ff9d8a }

.findings { --photo-size: 2.75rem }
.lead { margin: 0; font-size: 0.9rem; line-height: 1.55; color: var(--muted-foreground) }

ul { display: grid; gap: 0.5rem; margin: 0; padding: 0; list-style: none }
li { display: flex; flex-wrap: wrap; align-items: center; gap: 0 0.5rem; margin: 0 }
li > .plain { display: flex; flex: 1 11.5rem; align-items: center; justify-content: start; gap: 0.75rem; min-width: 0; padding: 0; text-align: start }
li > .plain:hover strong { text-decoration: underline }
/* In a narrow logbook these go under the entry's words. */
.offers { display: flex; margin-left: auto }
.offers > button { padding-inline: 0.5rem }

strong { display: block; font: 1.05rem var(--font-heading) }
small { display: block; color: var(--muted-foreground) }
.solved strong { color: var(--gold) }
