.toolbox {
  grid-area: tools;
  display: flex;
  flex-direction: column;
  gap: 0.75rem;
  padding: 0.75rem 0.6rem;
  overflow: auto;
  border-right: 1px solid var(--rule);
}
.spade, .add-crop { flex: none }
.spade[aria-pressed="true"] { background: var(--primary); color: var(--primary-foreground) }

.seeds { display: grid; grid-template-columns: repeat(3, minmax(0, 1fr)); gap: 0.35rem }
.seeds button {
  display: flex;
  flex-direction: column;
  align-items: center;
  gap: 0.2rem;
  padding: 0.55rem 0 0.35rem;
  border-radius: 0.4rem;
  border-top: 0.3rem solid var(--tint);
  background: var(--sheet);
  box-shadow: 0 0 0 1px var(--rule);
  font-size: 0.68rem;
  white-space: nowrap;
}
.seeds .crop-icon { width: 2.7rem; height: 2.7rem; transition: rotate 0.3s }
.seeds button:hover .crop-icon { rotate: 25deg }
.seeds button[aria-pressed="true"] { background: var(--tint); box-shadow: 0 0 0 2px var(--shade) }
