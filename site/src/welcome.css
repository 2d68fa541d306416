.welcome { display: grid; grid-template-columns: 6fr 5fr; min-height: 100dvh }
.pitch, .door { display: grid; align-content: center; padding: clamp(1.5rem, 5vw, 5rem) }
.pitch { gap: 1.5rem; background: linear-gradient(160deg, #6d1231, #3a0a1c); color: #fbeee6 }
.pitch > * { margin: 0 }
.pitch h1 { font-size: clamp(1.75rem, 3.6vw, 3rem); line-height: 1.12; color: inherit }
.pitch p { max-width: 34rem; font-size: 1.1rem }
.wordmark { display: flex; gap: .5rem; align-items: center; font-family: var(--font-heading) }

.example { display: grid; grid-template-columns: auto 1fr; gap: .5rem 1rem; align-items: center; max-width: 34rem; font-size: .85rem }
.example div { display: flex; gap: 2px; overflow: hidden; border-radius: var(--radius) }
.example b { padding-block: .5rem; background: #f6dfd3; color: #3a0a1c; font-weight: 500; text-align: center }
.example b:nth-child(2) { background: #e7b96a }
.example b:nth-child(3) { background: #9fcfcb }

@media (max-width: 50rem) {
  .welcome { grid-template-columns: 1fr }
  .example { grid-template-columns: 1fr; gap: .25rem }
}
