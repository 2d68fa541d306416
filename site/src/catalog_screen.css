input[type=search] { width: min(26rem, 100%) }

.catalog {
  display: grid;
  grid-template-columns: repeat(auto-fill, minmax(min(18rem, 100%), 1fr));
  gap: 1.25rem;
  padding: 0;
  list-style: none;
}

/* The title's link covers the whole card. */
.card { position: relative; display: flex; flex-direction: column; gap: .75rem; margin: 0 }
.card:hover { border-color: var(--primary) }
h2 a { color: inherit; text-decoration: none }
h2 a::after { content: ""; position: absolute; inset: 0 }
h2 { margin: 0; font-family: var(--font-heading); font-size: 1.5rem }

.cover { display: grid; gap: .15rem; flex: 1; align-content: start }
.notation { color: var(--primary-text); font-size: .72rem; letter-spacing: .09em; text-transform: uppercase }

/* The five lines of a stave. */
.cover::before {
  content: "";
  height: 21px;
  margin-bottom: .6rem;
  background: repeating-linear-gradient(var(--primary) 0 1px, transparent 1px 5px);
  opacity: .35;
}

dl { display: grid; gap: .3rem; margin: 0 }
dl > div { display: flex; align-items: baseline; justify-content: space-between; gap: 1rem }
dt { color: var(--muted-foreground); font-weight: normal }
dd { margin: 0; font-variant-numeric: tabular-nums }
.standing { align-items: center; margin-top: .3rem; padding-top: .6rem; border-top: 1px solid var(--border) }
.standing dd { font-size: 1.1rem; font-weight: 600 }
