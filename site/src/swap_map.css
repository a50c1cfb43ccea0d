.map {
  --arrow: var(--blue);
  --floor: color-mix(in srgb, var(--casting) 45%, var(--card));
  break-inside: avoid;
}

.picture { overflow-x: auto }

svg { display: block; width: 100%; max-width: calc(var(--width) * 1.2); margin: auto }
rect { fill: var(--floor); stroke: var(--casting-edge) }
circle { fill: var(--tint); stroke: var(--tone); stroke-width: 2 }
[data-source=""] circle { fill: var(--card); stroke: var(--casting-edge); stroke-width: 1 }
[data-source="none"] circle { stroke-dasharray: 4 3 }

text { text-anchor: middle }
.name { fill: var(--muted-foreground); font-size: 12px; paint-order: stroke; stroke: var(--floor); stroke-width: 3 }
.thickness { fill: var(--tone); font-size: 13.5px; font-weight: 700 }
[data-source=""] .thickness { font-weight: 400 }

.move { fill: none; stroke: var(--arrow); stroke-width: 1.8; transition: opacity 0.15s }
.faded { opacity: 0.12 }
marker path { fill: var(--arrow) }

.key { display: flex; flex-wrap: wrap; justify-content: center; gap: 0 0.9rem; margin: 0.4rem 0 0; padding: 0 }
.key li { margin: 0; color: var(--tone); font-size: 0.8rem; list-style: none }
.key li::before { content: "● " / "" }

@media screen {
  svg { min-width: calc(var(--width) * 0.68) }
}
