.tally { display: flex; align-items: center; justify-content: space-between; gap: 0.75rem }
.tally > strong { font-variant-numeric: tabular-nums }

.gauge { position: relative; padding-block: 0.375rem; --tone: var(--success) }
.gauge[data-verdict=might_fit] { --tone: var(--warning) }
.gauge[data-verdict=doesnt_fit] { --tone: var(--destructive) }

.track {
  display: flex;
  height: var(--gauge-height, 0.5rem);
  overflow: hidden;
  border-radius: 1rem;
  background: var(--muted);
  print-color-adjust: exact;
}

.least { background: var(--tone) }
.most { background: color-mix(in srgb, var(--tone) 40%, transparent) }

/* An open end fades away, since it has no edge. */
.most.open { mask-image: linear-gradient(to right, black, transparent) }

.limit {
  position: absolute;
  inset-block: 0;
  left: calc(50% - 1px);
  border-left: 2px solid var(--foreground);
}
