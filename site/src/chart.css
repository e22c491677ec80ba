figure { margin: 0 }
figcaption { margin: 0 0 .35rem; color: var(--foreground) }
svg { display: block; width: 100%; height: 9rem; overflow: visible }

.grid { stroke: var(--border) }
.danger-zone { fill: var(--destructive); opacity: .08 }
.close { color: var(--destructive) }
.reopen { color: var(--success) }
line:is(.close, .reopen) { stroke: currentColor; stroke-dasharray: 5 4 }
.key::before { content: ""; display: inline-block; width: 1rem; margin-inline: .35rem; border-top: 1px dashed; vertical-align: middle }

.trace { stroke: var(--primary-text); stroke-width: 1.5 }
/* The invisible stroke makes a dot easier to point at. */
circle { fill: var(--primary-text); stroke: transparent; stroke-width: 12 }
.blank { stroke: var(--destructive); stroke-width: 3; stroke-dasharray: 1 4 }
