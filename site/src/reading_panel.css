form { padding-top: 1rem; border-top: 1px solid var(--border) }
footer { padding: 0; border: 0; justify-content: space-between; align-items: center }
.due { margin: 0 }
.due.warning { color: var(--warning); font-weight: 600 }
