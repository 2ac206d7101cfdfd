nav a { position: relative }
.waiting {
  min-width: 1.2rem; padding-inline: .3rem; border-radius: 1rem; text-align: center;
  font-size: .75rem; font-weight: 600; line-height: 1.2rem;
  background: var(--primary); color: var(--primary-foreground);
}

/* On a phone the links are along the bottom, with each icon above its words. */
@media (max-width: 48rem) {
  .waiting { position: absolute; top: .2rem; inset-inline-start: 55% }
}
