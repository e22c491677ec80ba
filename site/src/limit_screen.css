.bench { display: grid; grid-template-columns: minmax(0, 1fr); gap: 2rem; align-items: start }
.right-now { min-height: 1.5rem }
select { width: auto }
section > :is(header, p) { margin: 0 }

@media (min-width: 62rem) {
  .bench { grid-template-columns: 21rem minmax(0, 1fr) }
  form { position: sticky; top: 4.5rem }
}
