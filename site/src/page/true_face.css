.true-face { display: grid; grid-template-columns: minmax(0, auto); gap: 0.6rem; max-width: 100% }

header { display: flex; align-items: center; justify-content: space-between; gap: 1rem }
h2 { margin: 0; font: 1.2rem var(--font-heading); letter-spacing: 0; color: var(--gold) }
button { flex: none }

/* When the row is squeezed, each portrait's words go under its photo. */
ul { display: flex; gap: 1.25rem; margin: 0; padding: 1px; list-style: none }
li { display: flex; flex-wrap: wrap; align-items: center; align-content: start; gap: 0.25rem 0.65rem; margin: 0 }
p { display: grid; margin: 0; font-size: 0.9rem; line-height: 1.35 }
strong { font-weight: 500 }
small { color: var(--muted-foreground) }

label { display: flex; align-items: center; gap: 0.75rem; font-size: 0.8rem; font-weight: 400; white-space: nowrap; color: var(--muted-foreground) }
input { flex: auto; width: 14rem; min-width: 0 }

@media (width < 60rem), (height < 30rem) {
  header, ul, label { gap: 0.5rem }
  h2 { font-size: 1.05rem }
  li { flex-grow: 1 }
  p { font-size: 0.8rem; line-height: 1.25 }
  small { font-size: 0.75rem }
}

/* The sky itself has to serve as the portrait where there isn't room for both. On an upright phone,
   the logbook takes some of the height. */
@media (height < 30rem), (height < 35rem) and (orientation: portrait) {
  ul { display: none }
}
