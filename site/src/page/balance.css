.balance { display: grid; grid-template-columns: minmax(0, 1fr); gap: 0.5rem; width: 26rem; max-width: 100% }

header, footer, .readings { display: flex; align-items: center; justify-content: space-between; gap: 0.5rem }
h2 { margin: 0; font: 1.2rem var(--font-heading); letter-spacing: 0; color: var(--gold) }
p { margin: 0; font-size: 0.9rem; line-height: 1.25; color: #c3cadb }
b { font-weight: 600; font-variant-numeric: tabular-nums; color: var(--foreground) }
button { flex: none }

.settings { display: grid; grid-template-columns: repeat(5, minmax(0, 1fr)); gap: 0.25rem }
label { gap: 0.1rem; font-size: 0.8rem; font-weight: 400; white-space: nowrap; color: var(--muted-foreground) }
input { width: 100%; min-width: 0; padding-inline: 0; font-size: 1rem; text-align: center; font-variant-numeric: tabular-nums }

/* There's always room for two lines, so that the panel doesn't grow over the images. */
footer { min-height: 2.25rem }

@media (width < 60rem), (height < 30rem) {
  .balance { gap: 0.25rem }
  h2 { font-size: 1.05rem }
  p { font-size: 0.8rem }
  .readings { font-size: 0.75rem }
  label { font-size: 0.7rem }
  button, input { min-height: 2rem; height: 2rem; padding-block: 0 }
  footer { min-height: 2rem }
}
