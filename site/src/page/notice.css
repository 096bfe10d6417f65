.notice {
  position: absolute;
  inset: auto 0 1rem;
  display: flex;
  align-items: center;
  gap: 1rem;
  width: fit-content;
  max-width: min(42rem, 100% - 1.5rem);
  margin: 0 auto;
  padding: 0.75rem 1rem;
  background: rgb(11 14 24 / 0.92);
  border: 1px solid var(--hairline);
  border-radius: 12px;
}

.notice > :not(.words) { flex: none }
.pair { display: flex; gap: 0.5rem }

h2 { margin: 0 0 0.15rem; font: 1.2rem var(--font-heading); letter-spacing: 0; color: var(--gold) }
p { margin: 0; font-size: 0.9rem; line-height: 1.4; color: #c3cadb }
