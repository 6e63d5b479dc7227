.account { display: flex; align-items: center; gap: 0.5rem; color: inherit; text-decoration: none }
.account > .wide-only { max-width: 14rem; overflow: hidden; text-overflow: ellipsis; white-space: nowrap }

/* On a tablet, the header makes room for a lead's five links. */
@media (width < 72rem) { .account > .wide-only { max-width: calc(100vw - 58rem) } }
@media (width < 62rem) { .account > .wide-only { display: none } }
@media (48rem < width < 56rem) { nav :global(svg) { display: none } }

.entrance {
  display: grid;
  grid-template-columns: repeat(auto-fit, minmax(min(19rem, 100%), 1fr));
  place-content: center;
  align-items: center;
  gap: 2rem 4rem;
  max-width: 56rem;
  min-height: 100dvh;
  margin-inline: auto;
  padding: 1.5rem;
}

.pitch { display: grid; gap: 0.75rem; font-size: 1.125rem }
.pitch p { margin: 0 }
.pitch .mark { width: 3rem; height: 3rem; color: var(--primary-text) }
.pitch .name { font-size: 2.25rem; font-weight: 700; letter-spacing: -0.03em; line-height: 1.1 }
