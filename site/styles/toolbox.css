.toolbox {
  grid-area: tools;
  display: flex;
  flex-direction: column;
  gap: 0.4rem;
  min-height: 0;
  padding: 0.75rem 0.6rem 0;
  border-right: 1px solid var(--rule);
}
.spade, .add-crop { flex: none }
.spade[aria-pressed="true"] { background: var(--primary); color: var(--primary-foreground) }

.finder input { width: 100%; min-width: 0 }
.found-crop { display: flex; align-items: center; gap: 0.5rem; overflow-wrap: anywhere }
.found-crop .crop-icon { width: 1.6rem; height: 1.6rem }

/* Only the seeds scroll, so the tools above them stay in reach. */
.seeds {
  display: grid;
  grid-template-columns: repeat(3, minmax(0, 1fr));
  grid-auto-rows: max-content;
  gap: 0.35rem;
  margin: 0 -0.6rem;
  padding: 0.3rem 0.6rem 0.6rem;
  overflow: auto;
  scroll-padding: 0.6rem;
  scrollbar-width: thin;
}
.seeds button {
  display: flex;
  flex-direction: column;
  align-items: center;
  justify-content: start;
  gap: 0.2rem;
  padding: 0.4rem 0 0.3rem;
  border-radius: 0.4rem;
  border-top: 0.3rem solid var(--tint);
  background: var(--sheet);
  box-shadow: 0 0 0 1px var(--rule);
  font-size: 0.68rem;
  white-space: normal;
}
.seeds span { max-width: 100%; line-height: 1.2; text-align: center; overflow-wrap: anywhere }
.seeds .crop-icon { width: 2.7rem; height: 2.7rem; transition: rotate 0.3s }
.seeds button:hover .crop-icon { rotate: 25deg }
.seeds button[aria-pressed="true"] { background: var(--tint); box-shadow: 0 0 0 2px var(--shade) }
