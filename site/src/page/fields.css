.field-picker { display: flex; align-items: center; margin-right: -0.5rem; font-size: 0.9rem; color: var(--muted-foreground) }
