@import "stet/look";

/* The magenta of a Vanda Miss Joaquim's lip. The build works out the other colors from it. */
@palette { color: #a82a78; gray: warm }

:root {
  --radius: 10px;
  --font-size: 15px;
  --font-heading: "Iowan Old Style", "Palatino Linotype", Palatino, Georgia, serif;
}

.brand { display: flex; align-items: center; gap: .5rem; font-family: var(--font-heading); --bloom-size: 1.9rem }
.kind-name { font-family: var(--font-heading); font-style: italic; font-size: 1.08em }
.short-form { max-width: 30rem }
.hint { display: block; margin-top: .3rem; color: var(--muted-foreground) }

.sign-in { width: 100%; max-width: 24rem; margin-inline: auto }
.signed-out { visibility: hidden }
.sign-in-again { width: 26rem; border: 0; background: none; box-shadow: none }
.sign-in-again[open] { display: grid; gap: 1rem }
.sign-in-again > .row { order: -1 }
.sign-in-again::backdrop { background: var(--background) }
fieldset[name=code] { display: contents }
