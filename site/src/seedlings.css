.seedlings { overflow-wrap: anywhere }
.to-collect { font-weight: 500 }

/* The parts' columns have room for 1,000,000, and a long name is cut short. */
.seedlings :global(table) { table-layout: fixed; width: 100%; min-width: 0 }
.seedlings :global(:is(th, td)) { padding-inline: 0 }
.seedlings :global(th:not(:first-child)) { width: clamp(4.4rem, 18vw, 7rem); padding-inline-start: .5rem }
.seedlings :global(th), .seedlings :global(th *) { overflow: hidden; text-overflow: ellipsis; white-space: nowrap }

.batch { display: flex; flex-wrap: wrap; align-items: center; gap: .35rem .5rem; white-space: normal }
.batch-name { width: 5.6rem }
b { font-weight: 600 }
small { display: block; color: var(--muted-foreground); overflow-wrap: normal }
.changes { display: flex; gap: .4rem }

@media (max-width: 24rem) {
  .batch { column-gap: .3rem }
  .batch-name { width: 4.7rem }
  small, .batch :global(.badge) { font-size: .75rem }
}
