.next-step { border-color: color-mix(in oklab, var(--primary), transparent 55%) }
.entry { display: flex; flex-flow: row wrap; align-items: start; gap: .6rem }
.entry > button { margin-top: 1.75rem }
.entry > :global(div) { width: 12rem }
