.verdict {
  display: flex;
  align-items: center;
  gap: clamp(1rem, 3vw, 2rem);
  padding: clamp(1rem, 3vw, 1.75rem);
  border: 1px solid color-mix(in oklab, var(--tone) 45%, transparent);
  border-radius: calc(var(--radius) * 1.5);
  background: linear-gradient(110deg, color-mix(in oklab, var(--tone) 20%, var(--background)), var(--card));
}

h2 { margin-bottom: .5rem; color: var(--tone); font-size: clamp(1.4rem, 3.4vw, 2.4rem); line-height: 1.1 }
p { margin: .25rem 0 0; font-size: clamp(.9rem, 1.5vw, 1.05rem) }
.uncovered { color: var(--warning); font-weight: 600; overflow-wrap: anywhere }
