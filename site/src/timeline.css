.timeline { margin: 0 }
.track { position: relative; height: 1.5rem; border-radius: .3rem; background: var(--secondary) }
.flower { background: light-dark(#eeb0d4, #8c3a6b); border-radius: .3rem }
.pollen { background: light-dark(#d99a06, #f0bd3a); border-radius: 1rem }
.track .flower { position: absolute; top: 0; bottom: 0; min-width: 2px }
.track .pollen { position: absolute; top: .55rem; bottom: .55rem; left: 0; min-width: 2px }
.goes-on { mask-image: linear-gradient(to right, black 88%, transparent) }
figcaption { margin-top: .3rem; font-size: .85rem }
figcaption:not(.warning) { color: var(--muted-foreground) }

.key, .key span { display: flex; flex-wrap: wrap; align-items: center; gap: .2rem .4rem; font-size: .85rem }
.key { column-gap: .9rem }
.key i { width: 1.2rem; height: .4rem }
.key .flower { height: .9rem }
