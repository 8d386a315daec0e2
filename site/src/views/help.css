.notice { padding: .9rem 1rem }
.notice h2 { margin: 0 0 .4rem; font-family: inherit }

.rules { display: grid; gap: .3rem; margin: 0; padding-left: 1.3rem; font: 1rem/1.25 var(--font-heading) }
.rules li { margin: 0 }
.rules li::marker { color: var(--primary-text); font-weight: 700 }

.help { width: 38rem; color: var(--ink); background: var(--paper) }
.help h2 { font-size: 1.6rem; outline: none }
.help p { font: 1rem/1.3 var(--font-heading) }
.help .rules { margin-bottom: .8rem }
.help :global(dl.shortcuts) { display: grid; grid-template-columns: repeat(auto-fit, minmax(14rem, 1fr)); gap: 0 1.5rem; font-size: .85rem }

.legend { --tile: 1.6rem; display: grid; gap: .3rem; padding: 0; font: 1rem/1.2 var(--font-heading) }
.legend li { display: flex; align-items: center; gap: .6rem; margin: 0 }
.hatched { flex: none; width: var(--tile); height: var(--tile); border: 1px solid var(--rule); background: #fffbf0 var(--hatching) }

.grades { display: grid; gap: .2rem; padding-left: 1.3rem; font: 1rem/1.25 var(--font-heading) }
.grades li { margin: 0 }

@media (forced-colors: active) {
  .hatched { forced-color-adjust: none; border-color: CanvasText; background-color: Canvas }
}
