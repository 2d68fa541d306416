.stages { display: grid; gap: .9rem; margin: 1rem 0; padding: 0; list-style: none }
.stages li, .what-if { display: grid; grid-template-columns: 19rem minmax(0, 1fr); gap: .3rem 1.5rem; align-items: center }
.stages p { display: grid; margin: 0 }
.what-if { align-items: start; padding-top: 1rem; border-top: 1px dashed var(--border) }
.what-if .stack { --gap: .4rem }

.bar { display: flex; gap: 2px; height: 2.25rem; overflow: hidden; border-radius: var(--radius) }

.bar > div {
  container-type: inline-size;
  display: grid;
  place-items: center;
  min-width: 2px;
  background: var(--share);
  color: white;
  font-size: .8rem;
  font-variant-numeric: tabular-nums;
  print-color-adjust: exact;
}

.bar > .imagined {
  background: repeating-linear-gradient(135deg, var(--muted) 0 6px, var(--border) 6px 12px);
  color: var(--foreground);
}

/* A narrow part has no room for its amount, which is still in its tooltip. */
@container (max-width: 4.6rem) {
  span { display: none }
}

@media (max-width: 44rem) {
  .stages li, .what-if { grid-template-columns: minmax(0, 1fr) }
}
