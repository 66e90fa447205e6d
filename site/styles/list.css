.list-sheet {
  display: grid;
  grid-template-columns: minmax(0, 1fr);
  gap: 1.6rem;
  width: min(100%, 68rem);
  margin: 0 auto;
  padding: 1.75rem 1rem 4rem;
}
.list-sheet > header { display: flex; align-items: start; justify-content: space-between; gap: 1rem }
.list-sheet > p { margin: 0 }
.list-sheet h2 { font-size: 1.9rem }
.list-sheet h3 { margin-bottom: 0.7rem; font-size: 1.3rem }
.list-sheet :is(ul, ol) { margin: 0; padding: 0; list-style: none }
.list-sheet :is(thead, tr) { --row-background: var(--paper) }
.list-sheet th { background: var(--paper) }

.counts { display: grid; grid-template-columns: repeat(auto-fill, minmax(6.75rem, 1fr)); gap: 0.6rem }
.counts li {
  display: grid;
  align-content: start;
  justify-items: center;
  margin: 0;
  padding: 0.7rem 0.5rem 0.55rem;
  border-top: 0.35rem solid var(--tint);
  border-radius: 0.5rem;
  background: var(--sheet);
  box-shadow: 0 0 0 1px var(--rule);
  text-align: center;
  overflow-wrap: anywhere;
  break-inside: avoid;
}
.counts .crop-icon { width: 3.4rem; height: 3.4rem }
.counts strong { margin-top: 0.3rem; font: 600 1.7rem / 1.1 var(--font-heading) }

.diary { display: grid; grid-template-columns: repeat(auto-fill, minmax(15rem, 1fr)); gap: 1.25rem }
.diary article { break-inside: avoid }
.diary h4 { margin-bottom: 0.5rem; padding-bottom: 0.25rem; border-bottom: 2px solid var(--primary) }
.diary li { display: grid; grid-template-columns: 3.7rem minmax(0, 1fr); margin: 0 0 0.4rem; line-height: 1.3; overflow-wrap: anywhere }
.diary time { font-weight: 600; color: var(--primary-text) }
.diary small { display: block; color: var(--muted-foreground) }

@media print {
  .top, .list-sheet > header button { display: none }
  body { background: none }
  .list-sheet { padding: 0 }
}
