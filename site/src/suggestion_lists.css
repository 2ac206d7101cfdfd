.suggestions { display: grid; gap: .75rem; padding: 0; list-style: none }
.suggestion {
  display: grid; grid-template-columns: auto minmax(0, 1.2fr) minmax(0, 1fr) 9.5rem;
  gap: .8rem 1.25rem; align-items: center; margin: 0; --bloom-size: 3.25rem;
}
.about { display: grid; gap: .2rem; overflow-wrap: anywhere }
.when { display: flex; flex-wrap: wrap; align-items: center; gap: .2rem .6rem }
.who, .notes { font-size: .9rem }
.started { text-align: center }
.notes { white-space: pre-line }

@media (max-width: 50rem) {
  .suggestion { grid-template-columns: auto minmax(0, 1fr) }
  .days, .suggestion > button, .suggestion > a { grid-column: 1 / -1 }
}
