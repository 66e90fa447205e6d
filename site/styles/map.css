.lawn {
  grid-area: map;
  position: relative;
  min-height: 0;
  background: repeating-linear-gradient(100deg, #ffffff0f 0 3rem, transparent 3rem 6rem) var(--lawn);
}
.lawn .zoomable-frame { background: none; border-radius: 0 }
#map { display: block; width: 100%; height: 100%; overflow: visible; user-select: none; touch-action: none }

.crumbs { stroke: #6a503d; stroke-width: 1.6; stroke-linecap: round }
.boards { fill: light-dark(#c99d66, #8f6d44); stroke: light-dark(#a37946, #6b5031); stroke-width: 1.5 }
.bed text { font: italic 600 1.2em var(--font-heading); fill: light-dark(#3c4a26, #d5e2bd) }

.patch .edge { fill: #0002; stroke: oklch(0.8 0.1 var(--hue) / 0.7); stroke-width: 1 }
.patch.replaced { opacity: 0.2 }
.plants { pointer-events: none }
.dots { stroke-linecap: round }
.tag rect { fill: oklch(0.92 0.06 var(--hue)) }
.tag text { font-size: 10px; font-weight: 600; text-anchor: middle; fill: #2a2118 }
