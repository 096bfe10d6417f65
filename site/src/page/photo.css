.photo { display: block; width: var(--photo-size, 3.75rem); height: auto; aspect-ratio: 1; border-radius: 6px; outline: 1px solid var(--hairline) }
.specimen { display: grid; gap: 4px; margin: 0; width: var(--photo-size, 3.75rem) }
.spectrum { width: 100%; background: black; border-radius: 2px }
