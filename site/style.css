@import "stet/look";

/* Starlight blue, which leaves green, amber and red to say what the dome may do. */
@palette { color: #8ea2ff }

.sign-in { width: 100%; max-width: 24rem; margin-inline: auto }
.welcome { display: grid; justify-items: center; gap: .5rem; text-align: center }
.welcome > * { margin: 0 }
.account { max-width: 24rem }
.signed-out { visibility: hidden }
.sign-in-again { width: 26rem; border: 0; background: none; box-shadow: none }
.sign-in-again[open] { display: grid; gap: 1rem }
.sign-in-again > .row { order: -1 }
.sign-in-again::backdrop { background: var(--background) }
fieldset[name=code] { display: contents }

.me { display: flex; align-items: center; gap: .6rem; color: inherit; text-decoration: none; line-height: 1.2 }
.me small { display: block; color: var(--muted-foreground) }

.two-lines { padding-block: .35rem }
.two-lines small { display: block; color: var(--muted-foreground); font-weight: 400 }
.two-lines .badge { margin-inline-start: .5rem }

.figures { display: flex; flex-wrap: wrap; gap: .75rem 2rem; margin: 0 }
.figures dt { color: var(--muted-foreground); font-size: .8125rem; font-weight: 400 }
.figures dd { margin: 0; font-size: 1.5rem; font-weight: 600; font-variant-numeric: tabular-nums }

.quote { margin: 0; padding-inline-start: .85rem; border-inline-start: 2px solid var(--border); overflow-wrap: anywhere }
.quote blockquote { margin: 0; padding: 0; border: 0; color: inherit; font-family: ui-serif, Georgia, serif; white-space: pre-line }
.quote figcaption { margin-top: .15rem; color: var(--muted-foreground); font-size: .8125rem }

.limit-card { display: flex; flex-direction: column; gap: 1.1rem; align-self: stretch }
.limit-card > footer { margin-top: auto }
.revisions > li { align-items: start; overflow-wrap: anywhere }
.revisions > li > svg { margin-top: .2rem }
.revisions small { white-space: normal }

.losses td:first-child { white-space: normal; overflow-wrap: anywhere }
.losses tbody tr:last-child td { font-weight: 600 }

@media (max-width: 40rem) {
  .losses :is(th, td) { min-width: 4.25rem; padding-inline: .35rem; white-space: normal }
  .scopes [role=tab] { flex: 1; height: auto; padding-block: .4rem; white-space: normal }
}

.tone-open { --tone: var(--success) }
.tone-waiting { --tone: var(--warning) }
.tone-closed { --tone: var(--destructive) }
.tone-idle { --tone: var(--muted-foreground) }

.stats + .card { margin-top: 1.5rem }
.pair { display: grid; grid-template-columns: repeat(2, minmax(0, 1fr)); gap: .75rem }
.tick .two-lines { padding: 0; color: var(--foreground) }
.tick .warning { color: var(--warning) }

@media (min-width: 62rem) {
  td.strip-cell { width: 36% }
}
.provenance { padding-block: 0; overflow-wrap: anywhere }
