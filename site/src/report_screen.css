.range { align-items: end }
