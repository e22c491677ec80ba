.dome { flex: none; width: clamp(4.5rem, 14vw, 9rem); height: auto; color: var(--tone, var(--primary-text)) }
path { fill: none; stroke: currentColor; stroke-width: 2; stroke-linejoin: round; stroke-linecap: round }
.star { fill: var(--foreground); opacity: .7 }
.shell-plate { fill: color-mix(in oklab, currentColor 14%, var(--background)) }
.slit { fill: #000 }
.tube { stroke: var(--foreground) }
.shutter { fill: color-mix(in oklab, currentColor 45%, var(--background)); transform-origin: 60px 62px }
.is-open .left { transform: translateX(-10px) scaleY(.93) }
.is-open .right { transform: translateX(10px) scaleY(.93) }

@media (prefers-reduced-motion: no-preference) {
  .shutter { transition: transform 1.2s ease-in-out }
}
