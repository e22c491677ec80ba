.range { max-width: 30rem; margin-bottom: 1.5rem }
.range button { align-self: end }
