@import "stet/look";

@palette { color: #4f46c8 }

:root { --radius: 0.625rem }

.shell > main { max-width: 64rem }
.short-form { max-width: 28rem }

/* People's own words keep their line breaks, and a long link can't widen the page. */
.written { white-space: pre-line; overflow-wrap: anywhere }
h1, h2, h3 { overflow-wrap: anywhere }

.sign-in { width: 100%; max-width: 24rem; margin-inline: auto }
.signed-out { visibility: hidden }
.sign-in-again { width: 26rem; border: 0; background: none; box-shadow: none }
.sign-in-again[open] { display: grid; gap: 1rem }
.sign-in-again > .row { order: -1 }
.sign-in-again::backdrop { background: var(--background) }
fieldset[name=code] { display: contents }
