input { width: 100%; max-width: 28rem }
.found > li { flex-wrap: nowrap; align-items: start }
.titled { flex: 1; gap: 0.5rem; min-width: 0 }
.written { margin: 0 }
.note { display: grid; padding-inline-start: 0.75rem; border-inline-start: 2px solid var(--border) }
.note > strong { font-size: 0.875rem; font-weight: 550 }
