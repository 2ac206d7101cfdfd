h1 { font-size: clamp(1.25rem, 3vw, 1.7rem) }
.parents { display: flex; flex: none }
.parents :global(svg:last-child) { margin-inline-start: calc(var(--bloom-size, 2.25rem) / -4); rotate: 12deg }

.cross-columns { display: grid; grid-template-columns: minmax(0, 3fr) minmax(0, 2fr); gap: 1rem; align-items: start }

.progress { display: grid; grid-template-columns: repeat(6, 1fr); gap: .3rem; padding: 0; list-style: none }
.progress li { margin: 0; padding-top: .4rem; border-top: .3rem solid var(--accent); font-size: .875rem; color: var(--muted-foreground) }
.progress .done { border-color: var(--primary) }
.progress [aria-current] { color: var(--foreground); font-weight: 600 }

.pollinated { display: flex; flex-wrap: wrap; align-items: baseline; gap: .25rem .75rem }

@media (max-width: 50rem) {
  .cross-columns { grid-template-columns: minmax(0, 1fr) }
  .progress li { font-size: .68rem }
}
