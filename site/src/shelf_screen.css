.bar { min-width: 3px; height: 0.5rem; border-radius: 1rem; background: var(--primary) }
.length { display: flex; align-items: center; gap: 0.5rem }
.length > div { flex: 1 }
