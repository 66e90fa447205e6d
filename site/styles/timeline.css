.timeline {
  --names: 9.75rem;
  --lane-height: 1.35rem;
  grid-area: weeks;
  display: flex;
  flex-direction: column;
  height: clamp(13rem, 38dvh, 21rem);
  padding: 0 1rem 0.4rem;
  overflow: hidden auto;
  background: var(--sheet);
  border-top: 1px solid var(--rule);
  user-select: none;
}
.timeline-head, .bed-row { display: grid; grid-template-columns: var(--names) minmax(0, 1fr) }
.timeline-head { position: sticky; top: 0; z-index: 3; padding-top: 0.35rem; background: var(--sheet) }
.timeline-body { position: relative; flex: 1 }
.no-beds { margin: 3rem 0 3rem var(--names); padding-left: 8%; text-align: center; color: var(--muted-foreground) }

.week-label { display: flex; align-items: center; gap: 0.5rem; white-space: nowrap; font-variant-numeric: tabular-nums }
.week-label button { border-radius: 50% }
.week-slider { position: relative; height: 2.8rem }
.rail { position: absolute; top: 0 }
.rail input { display: block; width: calc(100% + 16px); max-width: none; height: 1.6rem; min-height: 0; margin: 0 -8px }
.month {
  position: absolute;
  bottom: 0;
  padding-left: 0.25rem;
  border-left: 1px solid var(--rule);
  font-size: 0.72rem;
  color: var(--muted-foreground);
}

.stretch { position: absolute; top: 0; bottom: 0 }
.backdrop { position: absolute; inset: 0 0 0 var(--names); pointer-events: none }
.frosty {
  display: grid;
  place-items: end center;
  overflow: hidden;
  font: italic 0.8rem / 1.8 var(--font-heading);
  color: var(--frost);
  background: color-mix(in srgb, var(--frost) 11%, transparent);
}
.needle { z-index: 2; background: color-mix(in srgb, var(--primary) 22%, transparent); border-inline: 1px solid var(--primary) }

.bed-row { padding: 0.25rem 0; border-top: 1px solid var(--rule) }
.bed-name { overflow: hidden; font: italic 600 0.95rem var(--font-heading); text-overflow: ellipsis; white-space: nowrap }
.lanes { position: relative; height: calc(var(--lanes) * var(--lane-height)) }
.lanes .stretch { top: calc(var(--lane) * var(--lane-height) + 1px); height: calc(var(--lane-height) - 2px) }
.lanes button {
  display: flex;
  align-items: center;
  justify-content: start;
  gap: 0.15rem;
  width: 100%;
  height: 100%;
  min-width: 0;
  min-height: 0;
  padding: 0 0.25rem;
  overflow: hidden;
  border-radius: 0.3rem;
  font-size: 0.72rem;
  white-space: nowrap;
}
.bar {
  border: 1px solid var(--shade);
  background: linear-gradient(90deg, var(--tint) var(--ripe), color-mix(in oklch, var(--tint), var(--shade) 40%) 0);
  font-weight: 600;
  cursor: ew-resize;
  touch-action: pan-y;
}
.stretch:has(.bar) { z-index: 1 }
.bar svg { flex: none; width: 0.8rem; height: 0.8rem; color: var(--tone); stroke-width: 3 }
.bar:not(.tone-fine) { border: 2px solid var(--tone) }
.spell-bar { border: 1px dashed light-dark(#b3a88e, #6d6756); color: var(--muted-foreground) }
/* A query can't read a variable, so the bar's font is scaled until 1ch is as long as its label,
   whose spaces are narrower than its digits. */
.lanes .spell-bar { container-type: inline-size; font-size: calc(0.72rem * (var(--letters) - 1.5)) }
.spell-bar span { font-size: 0.72rem }
.spell-bar .brief { display: none }
@container (width < 1ch) {
  .spell-bar .sized { display: none }
  .spell-bar .brief { display: block }
}
.spell-bar:hover { border-color: var(--primary); color: var(--primary-text) }
.lanes [aria-pressed="true"] { box-shadow: 0 0 0 2px var(--foreground) }
