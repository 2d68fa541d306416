@import "stet/look";

/* The red of a house curtain, on the warm gray of manuscript paper. */
@palette { color: #8c1d40; gray: warm }

:root { --font-heading: "Iowan Old Style", "Palatino Linotype", Palatino, Georgia, serif }

/* A name may be one word of 100 letters, so whatever can have one in it may break anywhere. */
h1, h2, h3, p, td.wrap, .field-error, .toast, .floating-panel { overflow-wrap: anywhere }

@media (width > 48rem) {
  td.wrap { min-width: 6rem; padding-block: .4rem }
}

/* In the top bar, only the names give way. */
.shell > header > .row { flex: 0 1 auto; min-width: 0; flex-wrap: nowrap }
.shell > header > .row > button { flex: none }
.account-link { color: inherit; text-decoration: none; --gap: .5rem; flex-wrap: nowrap; min-width: 2rem }
.account-link > .wide-only { overflow: hidden; text-overflow: ellipsis; white-space: nowrap }

.field { display: grid; gap: .25rem; align-content: start }
.form-width { max-width: 36rem }
.chosen-address { display: block; overflow-wrap: anywhere }


.sign-in { width: 100%; max-width: 24rem; margin-inline: auto }
.signed-out { visibility: hidden }
.sign-in-again { width: 26rem; border: 0; background: none; box-shadow: none }
.sign-in-again[open] { display: grid; gap: 1rem }
.sign-in-again > .row { order: -1 }
.sign-in-again::backdrop { background: var(--background) }
fieldset[name=code] { display: contents }
.pair { display: grid; grid-template-columns: repeat(auto-fit, minmax(13rem, 1fr)); gap: 1rem }
.prose { max-width: 44rem; white-space: pre-line; overflow-wrap: anywhere }
tr:has(.own) { --row-background: color-mix(in srgb, var(--primary) 7%, var(--background)) }
.amount { font-weight: 600; font-variant-numeric: tabular-nums }

/* A company's color in a score, by its position. White text can be read on each. */
.share-1 { --share: #8c1d40 }
.share-2 { --share: #1f6f78 }
.share-3 { --share: #a3620a }
.share-4 { --share: #55489c }
.share-5 { --share: #4d7030 }
.share-6 { --share: #b04a35 }
.share-7 { --share: #2f5f9e }
.share-8 { --share: #6b5d57 }
.swatch { display: inline-block; width: .7rem; height: .7rem; margin-inline-end: .5rem; border-radius: 3px; background: var(--share) }

.stats { margin-block: 1.5rem }
.card p, .card blockquote { margin-block: 0 }
.list > li { align-items: center; column-gap: .75rem }
.list > li small { white-space: normal }
blockquote { padding-inline-start: .9rem; border-inline-start: 3px solid var(--border); font-style: italic }

/* A tablet has little room for an archivist's six links, or for the ledger's eight columns. */
@media (48rem < width <= 60rem) {
  .archivists-nav a { padding-inline: .5rem }
  .archivists-nav svg { display: none }
  .ledger td { font-size: .8rem }
  .ledger :is(th, td):not(:last-child) { padding-inline-end: 0 }
}

/* On the smallest, four amounts of over a million dollars need this too. */
@media (48rem < width <= 51rem) {
  .ledger :is(th, td):not(:first-child) { padding-inline-start: .5rem }
}

/* Two amounts of over a million dollars have to fit side by side on a phone. */
@media (max-width: 30rem) {
  .stats dt + dd { font-size: 1.45rem }
}
