@import "stet/look";

/* The red of a house curtain, on the warm gray of manuscript paper. */
@palette { color: #8c1d40; gray: warm }

:root { --font-heading: "Iowan Old Style", "Palatino Linotype", Palatino, Georgia, serif }

.account-link { color: inherit; text-decoration: none; --gap: .5rem }
.field { display: grid; gap: .25rem; align-content: start }
.form-width { max-width: 36rem }


.sign-in { width: 100%; max-width: 24rem; margin-inline: auto }
.signed-out { visibility: hidden }
.sign-in-again { width: 26rem; border: 0; background: none; box-shadow: none }
.sign-in-again[open] { display: grid; gap: 1rem }
.sign-in-again > .row { order: -1 }
.sign-in-again::backdrop { background: var(--background) }
fieldset[name=code] { display: contents }
.pair { display: grid; grid-template-columns: repeat(auto-fit, minmax(13rem, 1fr)); gap: 1rem }
.prose { max-width: 44rem; white-space: pre-line; overflow-wrap: anywhere }
tr:has(.own) { --row-background: color-mix(in srgb, var(--primary) 7%, var(--background)) }
.amount { font-weight: 600; font-variant-numeric: tabular-nums }
