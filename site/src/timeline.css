.strip { position: relative; min-width: 11rem; height: .85rem; overflow: hidden; border-radius: 3px; background: var(--muted) }
.strip > span { position: absolute; inset-block: 0; min-width: 2px }

.hours { position: relative; height: 1.4rem; color: var(--muted-foreground); font-size: .75rem }
.hours span { position: absolute; bottom: 0; translate: -50% }

.legend { display: flex; flex-wrap: wrap; gap: .25rem 1rem; padding: 0; list-style: none; color: var(--muted-foreground); font-size: .8125rem }
.stretches { columns: 15rem; padding: 0; list-style: none; line-height: 1.9; font-variant-numeric: tabular-nums }
.legend li, .stretches li { display: flex; align-items: center; gap: .4rem; margin: 0 }
.legend span, .stretches span { width: .85rem; height: .85rem; border-radius: 3px }

/* The phases differ in brightness and pattern too, for those who can't tell red from green. */
span { print-color-adjust: exact }
.phase-open { background: #23744f }
.phase-waiting { background: #f3c265 }
.phase-too_high { background: #ee6a5f }
.phase-missing { background: repeating-linear-gradient(135deg, #ee6a5f 0 2px, #3a1e1e 2px 5px) }
.phase-no_limits { background: var(--input) }
