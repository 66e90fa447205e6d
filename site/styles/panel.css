.panel {
  grid-area: side;
  display: flex;
  flex-direction: column;
  gap: 0.8rem;
  padding: 1rem;
  overflow: hidden auto;
  overflow-wrap: anywhere;
  outline: none;
  border-left: 1px solid var(--rule);
}
.panel > :not(dialog) { flex: none; margin: 0 }
.panel h2 { font-size: 1.35rem; line-height: 1.15; overflow-wrap: anywhere }
.panel h3 { margin-top: 0.3rem; font-size: 1.05rem }
.panel > header { display: flex; align-items: center; gap: 0.65rem }
.panel > header > svg { width: 1.6rem; height: 1.6rem; flex: none; color: var(--primary-text) }
.panel > header > .crop-icon { width: 3rem; height: 3rem }
.panel hgroup { flex: 1; min-width: 0 }
.panel hgroup p { margin: 0; font-size: 0.8rem }
.panel .segmented { display: flex; width: auto }
.panel .segmented button { flex: 1 }
.panel .remove { align-self: start; color: var(--conflict) }

.facts {
  display: flex;
  justify-content: space-between;
  gap: 0.5rem;
  padding: 0.55rem 0.75rem;
  border: 1px solid var(--rule);
  border-radius: 0.5rem;
  background: var(--sheet);
}
.facts div { display: block }
.facts dt { font-size: 0.72rem; color: var(--muted-foreground) }
.facts dd { margin: 0; font: 600 1.2rem var(--font-heading) }

.fields { display: grid; grid-template-columns: repeat(2, minmax(0, 1fr)); gap: 0.6rem; align-items: start }
.fields label { font-size: 0.8rem }
.fields input { width: 100%; min-width: 0 }
.fields select { width: 100%; min-width: 0 }
.fields > :is(.whole-row, .field-error) { grid-column: 1 / -1 }
.fields input[type="date"] { padding-inline: 0.45rem }

.panel ul { display: grid; gap: 0.4rem; padding: 0; list-style: none }
.panel ul:empty { display: none }
.panel li { margin: 0 }
.panel li > button {
  display: flex;
  justify-content: start;
  gap: 0.6rem;
  width: 100%;
  padding: 0.45rem 0.65rem;
  border-radius: 0.5rem;
  text-align: left;
  white-space: normal;
}
.panel li :is(strong, small) { display: block; line-height: 1.35 }
.warnings button { align-items: start; background: color-mix(in srgb, var(--tone) 12%, var(--sheet)) }
.warnings svg { flex: none; margin-top: 0.15rem; color: var(--tone) }
.warnings small { color: inherit; text-wrap: pretty }
.all-clear { display: flex; align-items: center; gap: 0.5rem; color: var(--primary-text) }

.choices button { align-items: center; border: 1px solid var(--rule); background: var(--sheet) }
.choices button:hover { border-color: var(--primary) }
.choices svg { color: var(--primary-text) }
.left-out { font-size: 0.8rem; color: var(--muted-foreground) }

.next-step { padding: 0.7rem 0.8rem; border-radius: 0.5rem; background: color-mix(in srgb, var(--lawn) 55%, var(--sheet)) }
.next-step p { margin: 0 0 0.55rem }

.crop-dialog header { display: flex; align-items: center; gap: 0.65rem }
.crop-dialog h2 { margin: 0; overflow-wrap: anywhere }
