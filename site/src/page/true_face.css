.true-face { display: grid; gap: 0.6rem; min-width: min(24rem, 80vw); max-width: 100% }

header { display: flex; align-items: center; justify-content: space-between; gap: 1rem }
h2 { margin: 0; font: 1.2rem var(--font-heading); letter-spacing: 0; color: var(--gold) }

ul { display: flex; gap: 1.25rem; margin: 0; padding: 1px; list-style: none; overflow-x: auto }
li { display: flex; flex: none; align-items: center; gap: 0.65rem; margin: 0 }
p { display: grid; margin: 0; font-size: 0.9rem; line-height: 1.35 }
strong { font-weight: 500 }
small { color: var(--muted-foreground) }

label { display: flex; align-items: center; gap: 0.75rem; font-size: 0.8rem; font-weight: 400; white-space: nowrap; color: var(--muted-foreground) }
input { flex: 1; min-width: 0 }

/* The sky itself has to serve as the portrait where there isn't room for both. */
@media (height < 30rem) {
  ul { display: none }
}
