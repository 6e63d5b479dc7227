.summary {
  display: flex;
  flex-wrap: wrap;
  gap: 1.25rem 3rem;
  border-color: color-mix(in srgb, var(--primary) 45%, transparent);
  background: color-mix(in srgb, var(--primary) 7%, var(--card));
}

.summary > div { display: grid; flex: 1 1 auto; place-content: start; justify-items: start; gap: 0.375rem }
.summary p { margin: 0 }
.summary > .agreed { flex: 2 1 18rem }
.summary > .planning { flex: 1 1 14rem }
.agreed .big-range { color: var(--primary-text) }
.figure { font-size: 1.375rem; font-weight: 650 }
.note { flex-wrap: nowrap; align-items: start }
