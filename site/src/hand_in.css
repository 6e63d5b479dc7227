.hand-in {
  display: grid;
  grid-template-columns: repeat(auto-fit, minmax(min(18rem, 100%), 1fr));
  align-items: start;
  gap: 1.5rem 3rem;
  outline: none;
}

.stack { --gap: 0.5rem }
.big-range { color: var(--primary-text) }
