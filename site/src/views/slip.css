/* The slip stays in sight on a short screen, and grows without moving the roster. */
.slip {
  position: sticky;
  bottom: .5rem;
  z-index: var(--layer-pinned);
  display: flex;
  align-items: safe center;
  gap: .9rem;
  min-height: 3.4rem;
  max-height: var(--slip-room);
  overflow-y: auto;
  padding: .55rem .9rem;
  border-left: 4px solid var(--tone, var(--strong-rule));
  border-radius: 3px;
  background: #fffdf6;
  box-shadow: 0 1px 5px #3a2a1040;
  font: 1.02rem/1.3 var(--font-heading);
}

.slip:has(:global(.roll-call)) { --tone: var(--pencil); flex-wrap: wrap; row-gap: .3rem }
.slip:has(.warning-text) { --tone: var(--alarm); background: #fff3ee }
.slip:has(.hint-text) { --tone: #b07d08; background: #fff7d9 }
.slip:has(.verdict) { --tone: var(--good); background: #f0f7e6 }

.words { flex: 1 }
.buttons { display: flex; gap: .3rem; font: .9rem var(--font-sans); white-space: nowrap }
.hint-text { font-weight: 700 }
.sign { flex: none; width: 1.5rem; height: 1.5rem; color: var(--tone, var(--faded-ink)) }

p, ul, li { margin: 0; padding: 0; list-style: none }
ul { flex: 1 1 9rem; display: grid; gap: .2rem }
.warning-text { color: #8f1a14; font-weight: 700 }
.more { color: var(--faded-ink) }

@media (max-width: 46rem) {
  .slip { flex-wrap: wrap; gap: .3rem .6rem; padding: .5rem .6rem; font-size: .92rem }
  .slip:has(.progress) { position: static }
  .words, .progress { flex: 1 1 9rem }
  .buttons { flex: 0 0 100%; justify-content: end }
}

/* The slip's left edge gives its tone by a pattern. */
@media (forced-colors: active) {
  .slip { border: 1px solid; border-left: 6px var(--tone-style, solid) }
  .slip:has(:global(.roll-call)) { border-left-color: Highlight }
  .slip:has(.warning-text) { --tone-style: double; border-left-color: CanvasText }
  .slip:has(.hint-text) { --tone-style: dashed; border-left-color: Highlight }
  .slip:has(.verdict) { --tone-style: dotted }
  .sign { color: CanvasText }
}
