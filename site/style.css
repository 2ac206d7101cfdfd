@import "stet/look";

/* The magenta of a Vanda Miss Joaquim's lip. The build works out the other colors from it. */
@palette { color: #a82a78; gray: warm }

:root {
  --radius: 10px;
  --font-size: 15px;
  --font-heading: "Iowan Old Style", "Palatino Linotype", Palatino, Georgia, serif;
}

p { margin-block: 0 }
hgroup > p { margin-top: .25rem }
.flow > section { border-top: 1px solid var(--border); padding-top: 1.25rem }

.brand { display: flex; white-space: nowrap; align-items: center; gap: .5rem; font-family: var(--font-heading); --bloom-size: 1.9rem }
.orchid-name, .kind-name { font-family: var(--font-heading) }
.orchid-name { font-size: 1.12em }
.kind-name { font-style: italic }
.list > li { align-items: center; column-gap: .75rem }
.short-form { max-width: 30rem }
.hint { display: block; margin-top: .3rem; color: var(--muted-foreground) }

.sign-in { width: 100%; max-width: 24rem; margin-inline: auto }
.signed-out { visibility: hidden }
.sign-in-again { width: 26rem; border: 0; background: none; box-shadow: none }
.sign-in-again[open] { display: grid; gap: 1rem }
.sign-in-again > .row { order: -1 }
.sign-in-again::backdrop { background: var(--background) }
fieldset[name=code] { display: contents }

.long-form { max-width: 40rem }
.long-form label [role=combobox] { width: 100% }
.long-form label[for] { margin-bottom: .4rem }
.multi-select .field-error { flex-basis: 100% }
.field-pair { display: grid; grid-template-columns: repeat(auto-fit, minmax(13rem, 1fr)); gap: 1rem; align-items: start }

.listing-header { gap: .75rem 1rem; --bloom-size: 4rem }
.listing-header hgroup { flex: 1 1 13rem; overflow-wrap: anywhere }
h1 .orchid-name { font-size: 1em }

.facts { display: flex; flex-wrap: wrap; gap: 1rem 3rem }
.facts dt { font-size: .875rem; color: var(--muted-foreground) }
.facts dd { margin: .15rem 0 0; font-weight: 500; overflow-wrap: anywhere }
.facts .notes { flex: 1 1 18rem }
.facts .notes dd { font-weight: normal; white-space: pre-line }

.tiles { display: grid; grid-template-columns: repeat(auto-fill, minmax(min(20rem, 100%), 1fr)); gap: .9rem; padding: 0; list-style: none }
.tile { position: relative; display: flex; gap: 1rem; align-items: center; margin: 0; overflow-wrap: anywhere; --bloom-size: 3.5rem }
.tile:hover { border-color: var(--primary) }
.badges { margin-top: .45rem; --gap: .4rem }

/* A link that makes the whole of its card or row clickable. */
.covering { color: inherit; font-weight: 600; text-decoration: none }
.covering::after { content: ""; position: absolute; inset: 0 }
