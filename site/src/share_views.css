.shares { display: grid; grid-template-columns: 1fr 1fr; gap: .4rem 1rem; overflow-wrap: anywhere }
.share:nth-child(2) { text-align: end }
b { font-family: var(--font-heading); font-size: 1.7rem; line-height: 1.1 }
.segmented button { padding-inline: .55rem }
.segmented { justify-self: center; align-self: center }
.bar { margin-top: -.5rem; height: .8rem; border-radius: 1rem; overflow: hidden; background: var(--accent) }
.bar div { height: 100%; background: var(--primary) }
.example { font-size: .9rem }

.trays { display: grid; grid-template-columns: 1fr 1fr; gap: .75rem }
.tray { display: grid; gap: .5rem; align-content: start; padding: .9rem; border-radius: var(--radius); background: var(--success-soft); overflow-wrap: anywhere }
.sprouts { display: flex; flex-wrap: wrap; gap: .1rem; color: var(--success) }
.sprouts :global(svg) { width: 1.25rem; height: 1.25rem }
.sprouts :global(.odd-one), small { color: var(--primary-text) }
