figure { display: grid; gap: 0.625rem }

figcaption {
  display: flex;
  flex-wrap: wrap;
  justify-content: space-between;
  align-items: baseline;
  gap: 0 1rem;
}

figcaption strong { color: var(--foreground); font-size: 1.0625rem }

.books {
  display: flex;
  align-items: end;
  justify-content: center;
  height: 7rem;
  padding-inline: 0.5rem;
  border-bottom: 0.375rem solid #b8976b;
}

.book {
  display: grid;
  flex: 1;
  place-content: end center;
  min-width: 0;
  max-width: 3rem;
  padding-bottom: 0.25rem;
  background: color-mix(in srgb, var(--primary) 40%, var(--card));
  font-size: 0.75rem;
  font-weight: 600;
  transition: background-color 250ms;

  /* This parts the books as a gap would, and shrinks with them on a long shelf. */
  clip-path: inset(0 6% round 0.25rem 0.25rem 0 0);
}

.is-current, .is-new { background: var(--primary); color: var(--primary-foreground) }
.is-shorter, .is-longer { background: var(--border); color: var(--muted-foreground) }

.is-skipped {
  background: repeating-linear-gradient(45deg, var(--border) 0 3px, transparent 3px 7px);
  color: var(--muted-foreground);
}

.is-new { min-width: 2.5rem }
