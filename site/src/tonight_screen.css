header { flex-wrap: nowrap; margin-bottom: 0 }
.site-clock { flex: none; text-align: end; line-height: 1.15 }
.site-clock strong { display: block; font-size: 1.75rem; font-variant-numeric: tabular-nums }
.site-clock small { color: var(--muted-foreground) }

.tonight, .details, aside { display: grid; grid-template-columns: minmax(0, 1fr); gap: 1.5rem; align-content: start }
.tonight { margin-top: 1.5rem }

@media (min-width: 62rem) {
  .tonight { grid-template: auto 1fr / minmax(0, 1fr) 20rem }
  .details { grid-area: 2 / 1 }
  aside { grid-area: 1 / 2 / 3 }
}
