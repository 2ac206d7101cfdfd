.welcome {
  display: grid; grid-template-columns: repeat(auto-fit, minmax(min(22rem, 100%), 1fr));
  gap: 2.5rem 4rem; align-items: center; align-content: center;
  max-width: 64rem; min-height: 100dvh; margin-inline: auto; padding: 2rem 1.25rem;
}
h1 { font-size: clamp(2.1rem, 5vw, 3rem); line-height: 1.1 }
.lead { font-size: 1.2rem; color: var(--muted-foreground) }

.spray { display: flex; --bloom-size: min(5.5rem, 18vw) }
.spray :global(svg:nth-child(odd)) { rotate: -12deg; scale: .8; translate: 0 .6rem }
.spray :global(svg:nth-child(even)) { rotate: 9deg }

.how { display: grid; gap: .8rem; padding: 0; list-style: none; counter-reset: step }
.how li { position: relative; padding-inline-start: 2.4rem; counter-increment: step }
.how li::before {
  content: counter(step); position: absolute; inset-inline-start: 0; display: grid; place-items: center;
  width: 1.6rem; height: 1.6rem; border-radius: 50%; font-weight: 600;
  background: var(--selected); color: var(--primary-text);
}
