.lawn {
  grid-area: map;
  position: relative;
  min-height: 0;
  background: repeating-linear-gradient(100deg, light-dark(#ffffff14, #ffffff05) 0 3rem, transparent 3rem 6rem) var(--lawn);
}
.lawn .zoomable-frame { background: none; border-radius: 0 }
#map {
  display: block;
  width: 100%;
  height: 100%;
  overflow: visible;
  outline: none;
  font-size: calc(12px * var(--unit));
  user-select: none;
  touch-action: none;
}
#map.drawing { cursor: crosshair }
#map.drawing * { pointer-events: none }
#map [role="button"] { cursor: grab }
#map [role="button"]:not(:focus-visible) { outline: none }

.crumbs { stroke: #6a503d; stroke-width: 1.6; stroke-linecap: round }
.boards { fill: light-dark(#c99d66, #8f6d44); stroke: light-dark(#a37946, #6b5031); stroke-width: 1.5 }
.bed text { font: italic 600 1.2em var(--font-heading); fill: light-dark(#3c4a26, #d5e2bd) }

.patch .edge { fill: #0002; stroke: oklch(0.8 0.1 var(--hue) / 0.7); stroke-width: 1 }
.patch.replaced { opacity: 0.2 }
.plants, .patch-name { pointer-events: none }
.dots { stroke-linecap: round }
.map-label rect { fill: oklch(0.92 0.06 var(--hue)) }
.map-label text { font-size: 10px; font-weight: 600; text-anchor: middle; fill: #2a2118 }

.outline { fill: none; stroke: #fff; stroke-width: calc(2px * var(--unit)); pointer-events: none }
#map.dragging :is(.handles, .spell) { opacity: 0 }
.handle { fill: #fff; stroke: #2f5d2b; stroke-width: 2; cursor: nwse-resize }
.handle:is(.north_east, .south_west) { cursor: nesw-resize }
.handle .reach { fill: transparent; stroke: none }
.footprint { pointer-events: none }
.footprint.refused .outline { fill: #e5393555; stroke: #e53935 }
.footprint text {
  font-weight: 600;
  text-anchor: middle;
  fill: #fff;
  stroke: #2a2118;
  stroke-width: 0.45em;
  stroke-linejoin: round;
  paint-order: stroke;
}

.conflict-mark, .repeat-mark, .relative, .last-year, .year-label { pointer-events: none }
.conflict-mark { stroke: #ff3b30; stroke-width: 2 }
.repeat-mark, .relative { stroke: #ffb62e; stroke-width: 1.5 }
.year-label.amber { --hue: 80 }
.last-year > rect { fill: oklch(0.78 0.12 var(--hue) / 0.55); stroke: oklch(0.92 0.06 var(--hue)); stroke-dasharray: 4 3 }
.map-switch { position: absolute; bottom: 0.6rem; left: 1rem; font-size: 0.8rem }

#map .spell { cursor: pointer }
.spell > rect { fill: #fff0; stroke: #f3e6c8aa; stroke-dasharray: 5 4 }
.spell > path { stroke: #f3e6c8; stroke-width: 2; stroke-linecap: round }
.spell:hover > rect { fill: #fff2 }
.spell.chosen > rect { fill: #66503fee; stroke: #fff; stroke-width: 2 }
.spell .map-label > * { translate: 0 -3px }
.spell .map-label rect { fill: none }
.spell .map-label text { fill: #f3e6c8; font-weight: 400 }

/* Over last year's colors, a spell's label brings its own soil, and choosing it doesn't hide them. */
.last-year ~ .spell .map-label rect { fill: #4d382b }
.last-year ~ .spell.chosen > rect { fill: #fff2 }
