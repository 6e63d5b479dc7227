.round-cards {
  display: grid;
  grid-template-columns: repeat(auto-fill, minmax(min(19rem, 100%), 1fr));
  gap: 1rem;
}

.round-card {
  display: grid;
  grid-template-rows: 1fr;
  gap: 1rem;
  color: inherit;
  text-decoration: none;
}

.round-card:hover { border-color: var(--primary) }
.round-card h2 { font-size: 1.0625rem }
