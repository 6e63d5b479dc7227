@import "stet/look";

@palette { color: #4f46c8 }

:root {
  --radius: 0.625rem;
  --font-size: 0.9375rem;
  --smaller: light-dark(#0b7285, #66d9e8);
  --bigger: light-dark(#b4480b, #ffb070);
}

.stats, main > .written { margin-bottom: 0.75rem }
.short-form { max-width: 28rem }
.form-dialog { width: 34rem }
.took { display: inline-block; min-width: 5rem; text-align: end }

/* People's own words keep their line breaks, and a long link or name can't widen the page. */
.written { white-space: pre-line; overflow-wrap: anywhere }
h1, h2, h3, hgroup, dialog, #notices { overflow-wrap: anywhere }

.sign-in { width: 100%; max-width: 24rem; margin-inline: auto }
.signed-out { visibility: hidden }
.sign-in-again { width: 26rem; border: 0; background: none; box-shadow: none }
.sign-in-again[open] { display: grid; gap: 1rem }
.sign-in-again > .row { order: -1 }
.sign-in-again::backdrop { background: var(--background) }

/* A row's title, with up to two lines about it. */
.titled { display: grid; align-content: start; gap: 0.125rem; overflow-wrap: anywhere }
.titled > :is(strong, a) { color: inherit; font-weight: 550 }
.titled > a:not(:hover) { text-decoration: none }
.titled > small {
  display: -webkit-box;
  -webkit-box-orient: vertical;
  -webkit-line-clamp: 2;
  overflow: hidden;
  color: var(--muted-foreground);
  font-weight: normal;
}

/* A plan or one of its tasks, beside its total. On a phone, the total goes underneath. */
.plan-row { display: grid; flex: 1; align-items: center; gap: 0.375rem 2rem; min-width: 0 }
@media (width >= 40rem) { .plan-row { grid-template-columns: 1fr 1fr } }

.eyebrow {
  color: var(--muted-foreground);
  font-size: 0.75rem;
  font-weight: 600;
  letter-spacing: 0.06em;
  text-transform: uppercase;
}

.big-range {
  font-size: clamp(1.75rem, 6vw, 2.75rem);
  font-weight: 700;
  letter-spacing: -0.03em;
  line-height: 1.1;
}

.said-smaller { color: var(--smaller) }
.said-bigger { color: var(--bigger) }
.said-skipped { color: var(--muted-foreground) }
