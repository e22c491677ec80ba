section { --gap: .75rem }
.applied { display: grid; gap: .35rem 1.5rem; padding: 1rem 1.15rem; overflow-wrap: anywhere }
.applied > *, p { margin: 0 }
h3 a { color: inherit; text-decoration: none }
h3 a:hover { text-decoration: underline }
.story { margin-top: .2rem; font-size: .8125rem }
progress { width: 100%; margin-top: .6rem }

@media (min-width: 44rem) {
  .applied { grid-template: auto 1fr / minmax(0, 3fr) minmax(0, 2fr) }
  .reason { grid-area: 1 / 2 / 3 }
}
