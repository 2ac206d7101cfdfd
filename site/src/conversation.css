/* A reversed column starts scrolled to its end, and stays there as entries come. */
.scroller { display: flex; flex-direction: column-reverse; max-height: 26rem; overflow-y: auto }
.entries { display: grid; gap: .7rem; padding: 0; list-style: none; overflow-wrap: anywhere }
li { margin: 0 }
small { display: block; margin-top: .15rem; color: var(--muted-foreground); font-size: .78rem }

.event { padding-inline-start: .7rem; border-inline-start: 2px solid var(--border); font-size: .9rem }

.message { max-width: 85%; justify-self: start }
.message p { padding: .5rem .8rem; border-radius: 1rem; background: var(--secondary); white-space: pre-line }
.mine { justify-self: end }
.mine p { background: var(--selected) }
.mine small { text-align: end }

form { display: grid; grid-template-columns: minmax(0, 1fr) auto; gap: .5rem; align-items: start }
textarea { width: 100% }
