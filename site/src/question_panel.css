.question { display: grid; grid-template-columns: 1fr 1fr; gap: 1rem; outline: none }
.prompt, .choices { grid-column: 1 / -1 }

.task { display: grid; align-content: start; gap: 0.5rem; min-height: 10.5rem }
.task > * { margin: 0 }
.task h2 { font-size: 1.375rem; line-height: 1.25 }
.task .written { color: var(--muted-foreground) }

.new {
  border-color: color-mix(in srgb, var(--primary) 45%, transparent);
  background: color-mix(in srgb, var(--primary) 7%, var(--card));
}

.new .eyebrow, .prompt b { color: var(--primary-text) }
.prompt { margin: 0.25rem auto 0; font-size: 1.0625rem; text-align: center }

.choices {
  display: grid;
  grid-template-columns: 1fr 1fr;
  gap: 0.5rem 1rem;
  width: min(30rem, 100%);
  margin-inline: auto;
}

.choose-smaller { --choice: var(--smaller); flex-direction: row-reverse }
.choose-bigger { --choice: var(--bigger) }
.choose-skipped { grid-column: 1 / -1; justify-self: center }

.choose-smaller, .choose-bigger {
  gap: 0.75rem;
  height: 3.5rem;
  border: 2px solid var(--choice);
  background: color-mix(in srgb, var(--choice) 8%, var(--card));
  color: var(--choice);
  font-size: 1.25rem;
  font-weight: 650;

  &:hover { background: color-mix(in srgb, var(--choice) 16%, var(--card)) }
}

/* The keys work while the focus is in the panel, so they're only offered then. */
.question:not(:focus-within) .key { visibility: hidden }

@media (width < 40rem) {
  .question { grid-template-columns: 1fr; gap: 0.75rem }
  .task { min-height: 8rem }
  .task h2 { font-size: 1.125rem }
}
