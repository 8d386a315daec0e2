.remarks { padding: .9rem 1rem .6rem }
h2 { margin: 0 0 .2rem; font-family: inherit }
ol { margin: 0; padding: 0; list-style: none }

li { display: flex; align-items: center; gap: .6rem; margin: 0; padding: .4rem 0 }
li + li { border-top: 1px dotted var(--strong-rule) }
.face { flex: none; width: 2.1rem; height: 2.1rem }
p { flex: 1; margin: 0; font: 1rem/1.2 var(--font-heading) }

.seal {
  display: grid;
  flex: none;
  place-items: center;
  width: 1.4rem;
  height: 1.4rem;
  border: 1.5px solid currentColor;
  border-radius: 50%;
  color: var(--faded-ink);
  font-size: .75rem;
  font-weight: 700;
}

[data-standing=borne_out] p { color: var(--faded-ink) }
[data-standing=borne_out] .seal { border: 0; color: #fff; background: var(--good) }
[data-standing=contradicted] p { color: var(--alarm) }
[data-standing=contradicted] .seal { border: 0; color: #fff; background: var(--alarm) }

@media (forced-colors: active) {
  [data-standing=contradicted] .seal { forced-color-adjust: none; color: Canvas; background: CanvasText }
}
