.next-step { border-color: color-mix(in oklab, var(--primary), transparent 55%) }
.entry { display: flex; flex-flow: row wrap; align-items: start; gap: .6rem }
.entry > button { margin-top: 1.75rem }
.entry > :global(div) { width: 12rem }
.is-last { margin-top: 2.1rem }

@media (max-width: 30rem) {
  .entry > :global(div) { flex-basis: 100% }
  .entry > button { margin-top: 0 }
  .is-last { flex-basis: 100%; margin-top: 0 }
}
