/* On a tablet or a phone the page scrolls, and the seeds are a strip above the map. */
@media screen and (max-width: 1060px) {
  .app:has(.plan-sheet) { height: auto }
  .plan-sheet { grid-template: "tools tools" auto "map side" auto "weeks side" 1fr / minmax(0, 1fr) 19.5rem }
  .toolbox { flex-flow: row wrap; gap: 0.2rem 0.4rem; padding-top: 0.5rem; border-right: 0 }
  .spade, .add-crop { gap: 0.25rem; padding-inline: 0.5rem; font-size: 0.8rem }
  .finder { flex: 1; min-width: 0; max-width: 20rem }
  .seeds { flex: 1 0 100%; grid-auto-flow: column; grid-template-columns: none; grid-auto-columns: max-content; padding-bottom: 0.5rem }
  .seeds button { gap: 0; min-width: 4.1rem; padding: 0.3rem 0.25rem 0.25rem }
  .seeds .crop-icon { width: 2.1rem; height: 2.1rem }
  .lawn { height: min(78vw, 24rem) }
  .timeline { --names: 0px; --lane-height: 1.7rem; height: auto }
  .timeline-head, .bed-row { grid-template-columns: minmax(0, 1fr) }
}

/* On a phone the details come straight after the slider, and the bars after them. */
@media screen and (max-width: 720px) {
  .top { gap: 0 0.25rem; padding: 0.4rem 0.5rem 0 }
  .top h1 { font-size: 1.1rem }
  .top h1 em { display: none }
  .top :is(.year, [role="tablist"]) { order: 1 }
  .actions { gap: 0 }
  .plan-sheet { grid-template: "tools" "map" "slider" "side" "weeks" / minmax(0, 1fr) }
  .timeline { display: contents }
  .timeline-head { grid-area: slider / slider / weeks / weeks; align-self: start; height: 5.9rem; padding-inline: 1rem }
  .timeline-body { grid-area: weeks; margin: 0 1rem 2rem }
  .panel { margin-top: 5.9rem; border-top: 1px solid var(--rule); border-left: 0 }
  .fields .wordy { grid-column: 1 / -1 }
  #map { font-size: calc(18px * var(--unit)) }
  :root { --label-scale: 1.35 } /* map_labels.stet reads this, to keep the labels apart. */
  .map-label > * { scale: var(--label-scale) }
  .handle circle { scale: 2 }
}
