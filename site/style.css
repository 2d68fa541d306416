@import "stet/look";

/* The red of a house curtain, on the warm gray of manuscript paper. */
@palette { color: #8c1d40; gray: warm }

:root { --font-heading: "Iowan Old Style", "Palatino Linotype", Palatino, Georgia, serif }

.account-link { color: inherit; text-decoration: none; --gap: .5rem }
.field { display: grid; gap: .25rem; align-content: start }
.form-width { max-width: 36rem }
.chosen-address { display: block; overflow-wrap: anywhere }


.sign-in { width: 100%; max-width: 24rem; margin-inline: auto }
.signed-out { visibility: hidden }
.sign-in-again { width: 26rem; border: 0; background: none; box-shadow: none }
.sign-in-again[open] { display: grid; gap: 1rem }
.sign-in-again > .row { order: -1 }
.sign-in-again::backdrop { background: var(--background) }
fieldset[name=code] { display: contents }
.pair { display: grid; grid-template-columns: repeat(auto-fit, minmax(13rem, 1fr)); gap: 1rem }
.prose { max-width: 44rem; white-space: pre-line; overflow-wrap: anywhere }
tr:has(.own) { --row-background: color-mix(in srgb, var(--primary) 7%, var(--background)) }
.amount { font-weight: 600; font-variant-numeric: tabular-nums }

/* A company's color in a score, by its position. White text can be read on each. */
.share-1 { --share: #8c1d40 }
.share-2 { --share: #1f6f78 }
.share-3 { --share: #a3620a }
.share-4 { --share: #55489c }
.share-5 { --share: #4d7030 }
.share-6 { --share: #b04a35 }
.share-7 { --share: #2f5f9e }
.share-8 { --share: #6b5d57 }
.swatch { display: inline-block; width: .7rem; height: .7rem; margin-inline-end: .5rem; border-radius: 3px; background: var(--share) }

.stats { margin-block: 1.5rem }
.card p, .card blockquote { margin-block: 0 }
.list > li { align-items: center; column-gap: .75rem }
.list > li small { white-space: normal }
blockquote { padding-inline-start: .9rem; border-inline-start: 3px solid var(--border); font-style: italic }

/* The ledger's eight columns need less room between them on a tablet. */
@media (48rem < width <= 60rem) {
  .ledger :is(th, td):not(:last-child) { padding-inline-end: 0 }
}

/* Two amounts of over a million dollars have to fit side by side on a phone. */
@media (max-width: 30rem) {
  .stats dt + dd { font-size: 1.45rem }
}
