.seedlings { overflow-wrap: anywhere }
b { font-weight: 600; white-space: nowrap }
small { display: block; color: var(--muted-foreground) }
.to-collect { font-weight: 500 }
.standing { display: flex; flex-wrap: wrap; align-items: center; gap: .3rem .4rem }
