.table-and-form { display: grid; gap: 1.5rem 2.5rem; align-items: start; grid-template-columns: minmax(0, 1fr) }

@media (min-width: 68rem) {
  .table-and-form { grid-template-columns: minmax(0, 1fr) 23rem }
}
