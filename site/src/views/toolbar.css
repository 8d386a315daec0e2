.toolbar { display: flex; flex-wrap: wrap; align-items: center; gap: .4rem }
.stamps { display: flex; gap: .15rem; margin-right: auto; padding: .2rem; border-radius: 9px; background: #e6d9b9 }
.tools { display: flex; align-items: center; gap: .1rem }

.stamp {
  --tile: 1.55rem;
  display: flex;
  align-items: center;
  gap: .3rem;
  width: auto;
  padding: .3rem .5rem .3rem .35rem;
  border-radius: 7px;
  font-size: .85rem;
  white-space: nowrap;
  cursor: pointer;
}

.stamp:hover { background: #fffaf080 }
.stamp[aria-pressed=true] { background: #fffaf0; box-shadow: 0 0 0 2px var(--ink), 0 2px 4px #0004 }
.eraser { width: var(--tile); height: var(--tile); padding: .2rem }
