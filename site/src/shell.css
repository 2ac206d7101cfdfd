nav a { position: relative }
.waiting {
  min-width: 1.2rem; padding-inline: .3rem; border-radius: 1rem; text-align: center;
  font-size: .75rem; font-weight: 600; line-height: 1.2rem;
  background: var(--primary); color: var(--primary-foreground);
}

.member-name { max-width: 11rem; overflow: hidden; text-overflow: ellipsis; white-space: nowrap }

/* On a tablet there's only room for the words. */
@media (max-width: 68rem) {
  .member-name { display: none }
}
@media (48rem < width <= 68rem) {
  nav :global(svg) { display: none }
}

/* On a phone the links are along the bottom, with each icon above its words. */
@media (max-width: 48rem) {
  .waiting { position: absolute; top: .2rem; inset-inline-start: 55% }
}
