/* With many ends on a narrow screen, the chart scrolls so that their labels can't collide. */
.chart { overflow-x: auto }

.line {
  display: grid;
  grid-template-columns: min(14rem, 32vw) 1fr;
  gap: 0.75rem;
  min-width: calc(min(14rem, 32vw) + (var(--ends) + 1) * 2rem);
}

.lane { border-top: 1px solid var(--border) }

.caption {
  align-self: end;
  padding-block: 0.375rem;
  color: var(--muted-foreground);
  font-size: 0.8125rem;
}

.who { display: flex; align-items: center; gap: 0.625rem; padding-block: 0.5rem }

.track, .axis { position: relative; display: flex }
.overlaps { height: 5rem }

.band { display: grid; flex: 1; align-items: end; min-width: 0 }
.band + .band { box-shadow: -1px 0 var(--border) }
.band.best { background: color-mix(in srgb, var(--primary) 11%, transparent) }

.support {
  min-height: 1.25rem;
  margin-inline: 2px 3px;
  border-radius: 0.25rem 0.25rem 0 0;
  background: color-mix(in srgb, var(--primary) 25%, var(--card));
  font-size: 0.8125rem;
  font-weight: 650;
  text-align: center;
}

.best .support { background: var(--primary); color: var(--primary-foreground) }

.bar {
  position: absolute;
  top: calc(50% - 0.4375rem);
  height: 0.875rem;
  border-radius: 1rem;
  background: var(--primary);
}

/* An open end fades away, since it has no edge. */
.open-low { background: linear-gradient(to right, transparent, var(--primary) min(7rem, 90%)) }
.open-high { background: linear-gradient(to left, transparent, var(--primary) min(7rem, 90%)) }

.axis { border-top: 1px solid var(--muted-foreground) }
.axis span { position: absolute; top: 0.25rem; translate: -50%; font-weight: 600 }

@media (width < 40rem) {
  .who > :global(.avatar) { display: none }
  .axis { font-size: 0.75rem }
}
