.notice {
  position: absolute;
  inset: auto 0 1rem;
  display: flex;
  align-items: center;
  gap: 1rem;
  width: fit-content;
  max-width: min(42rem, 100% - 1.5rem);
  margin: 0 auto;
  padding: 0.75rem 1rem;
  background: rgb(11 14 24 / 0.92);
  border: 1px solid var(--hairline);
  border-radius: 12px;
}

.notice > :not(.words) { flex: none }
.words { flex: 1 }
.pair, .offers { display: flex; gap: 0.5rem }

h2 { margin: 0 0 0.15rem; font: 1.2rem var(--font-heading); letter-spacing: 0; color: var(--gold) }
p { margin: 0; font-size: 0.9rem; line-height: 1.4; color: #c3cadb }

@media (width < 60rem), (height < 30rem) {
  .notice { --photo-size: 2.5rem; bottom: 0.5rem; flex-wrap: wrap; gap: 0.5rem 0.75rem; padding: 0.6rem 0.75rem }
  .words { flex: 99 10rem }
  .notice > button:last-child, .offers > button { flex: 1 0 auto }
  .notice > .offers { flex: 1 1 auto; flex-wrap: wrap }
  h2 { font-size: 1.05rem }
  p { font-size: 0.8rem }
}

/* Here the sky beside the logbook is too narrow for the "Behind…" panel, so it uses the whole window. */
@media (orientation: landscape) and ((width < 35rem) or ((width < 40rem) and (height >= 30rem))) {
  .notice:has(> :global(.true-face)) { position: fixed; z-index: 1; background: var(--panel) }
}

/* Where the sky is too small to share, the weighing panel takes room from the logbook instead. It
   has the logbook's place on a short upright phone, and goes under it in a window on its side. */
@media (orientation: portrait) and (width < 44rem) and (height < 35rem) {
  .notice:has(> :global(.balance)) { position: fixed; inset: auto 0 0; z-index: 1; justify-content: center; width: auto; max-width: none; min-height: 10.5rem; border-width: 1px 0 0; border-radius: 0; background: var(--panel) }
}

@media (orientation: landscape) and ((height < 30rem) or (width < 40rem)) {
  .notice:has(> :global(.balance)) { position: fixed; inset: auto 0 0 auto; z-index: 1; width: var(--logbook-width); max-width: 100%; height: 10.5rem; padding-inline: 0.5rem; border-width: 1px 0 0 1px; border-radius: 0; background: var(--panel) }
  :global(.observatory:has(.balance) > aside) { margin-bottom: 10.5rem }
}
