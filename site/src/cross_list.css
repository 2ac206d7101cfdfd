.crosses { display: grid; gap: .6rem; padding: 0; list-style: none }
.cross { position: relative; display: flex; flex-wrap: wrap; align-items: center; gap: .5rem 1rem; margin: 0; padding-block: .9rem; --bloom-size: 2.6rem }
.cross:hover { border-color: var(--primary) }
.about { flex: 1 1 12rem; overflow-wrap: anywhere }
.badge { max-width: 100%; white-space: normal; overflow-wrap: anywhere }
