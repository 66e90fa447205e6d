/* The page's header, and where its parts go. */
body { background: var(--paper) }
h2, h3 { font-family: var(--font-heading) }
.plant-art { position: absolute }
.crop-icon { width: 2.1rem; height: 2.1rem; flex: none }

.app, .app > main { display: flex; flex: 1; flex-direction: column; min-height: 0 }
.app:has(.plan-sheet) { height: 100dvh; min-height: 36rem }

.top {
  display: flex;
  flex-wrap: wrap;
  align-items: center;
  gap: 0.4rem 1.25rem;
  padding: 0.5rem 1rem;
  border-bottom: 1px solid var(--rule);
}
.top h1 { display: flex; align-items: center; gap: 0.4rem; margin: 0; font-size: 1.35rem; white-space: nowrap }
.top h1 em { font-weight: 400; color: var(--primary-text) }

.top [role="tablist"] { margin: 0; border: 0; box-shadow: none }

.plan-sheet {
  margin: 0;
  padding: 0;
  display: grid;
  flex: 1;
  min-height: 0;
  grid-template:
    "tools map side" minmax(0, 1fr)
    "tools weeks side" auto
    / 14rem minmax(0, 1fr) 20rem;
}

.year { display: flex; align-items: center }
.year strong { font: 600 1.25rem var(--font-heading) }
.actions { display: flex; align-items: center; gap: 0.25rem; margin-left: auto }
