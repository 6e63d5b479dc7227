.answers li { flex-wrap: nowrap }
.answers p { overflow-wrap: anywhere }
.answers .muted { white-space: nowrap }
.said-smaller { color: var(--smaller) }
.said-bigger { color: var(--bigger) }
.said-skipped { color: var(--muted-foreground) }
