.pod { display: grid; grid-template-columns: 1fr 1fr; gap: 1rem; margin: 0 }
.pod > div { display: grid; grid-template-rows: auto 1fr }
dt, .note { font-size: .875rem; color: var(--muted-foreground) }
dd { display: flex; flex-direction: column; align-items: start; margin: .15rem 0 0 }
.day { font-weight: 500 }
dd > p:last-of-type { flex: 1 }
dd > button { margin-top: .5rem }
