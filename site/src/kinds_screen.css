.swatches { display: flex; flex-flow: row wrap; gap: 0; --bloom-size: 1.9rem }
.swatches label { padding: .2rem; border: 2px solid transparent; border-radius: var(--radius); cursor: pointer }
.swatches label:has(:checked) { border-color: var(--primary); background: var(--selected) }
.swatches label:has(:focus-visible) { outline: 2px solid var(--ring) }
