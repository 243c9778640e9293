/* The library's shelves, and a book that's open. */

.book-search { flex: none; width: min(18rem, 56vw) }

.blackboard { display: grid; gap: 1rem; padding: 1.25rem 1.5rem; border: 5px solid light-dark(#b98d55, #5c4527); border-radius: 14px; background: #1f4035 }
.blackboard .stepper > span { min-width: 12em; color: white; font-size: 1.2rem }  /* It keeps its width as a class begins. */
.blackboard small { color: #cfe3da }
.known { display: flex; flex-wrap: wrap; gap: .75rem 2.5rem }
.known > div { display: grid; flex: 1 1 18rem; align-content: start; gap: .35rem }
.known .new { flex: 0 1 auto }
.known .tiles { max-height: 9rem; overflow-y: auto }
.known .new .tile { min-width: 3.4rem; font-size: 1.9rem }

.shelf { display: grid; grid-template-columns: repeat(auto-fill, minmax(min(10rem, 40vw), 1fr)); gap: 1.75rem 1.25rem; padding: 0; list-style: none }
.shelf li { display: grid; grid-template-columns: minmax(0, 1fr); align-content: start; gap: .35rem; margin: 0; --gap: .3rem }
.shelf a { margin-bottom: .25rem; border-radius: 12px; text-decoration: none }
.shelf small { color: var(--muted-foreground) }
.shelf .cover {
  align-content: center;
  gap: .9rem;
  width: 100%;
  aspect-ratio: 5 / 6;
  padding: 1rem .75rem 1rem 1.25rem;
  border-radius: 4px 12px 12px 4px;
  box-shadow: inset 9px 0 color-mix(in srgb, currentColor 22%, transparent), 0 2px 5px #0002;
  transition: translate .15s;
}
.shelf a:hover .cover { translate: 0 -3px }
.shelf .cover > svg { width: 4.5rem; height: 4.5rem; stroke-width: 1.2 }
.shelf .cover b { font-size: 1.15rem; font-weight: 500; line-height: 1.3; text-align: center; overflow-wrap: anywhere }

.book-heading .cover { width: 4.25rem }
.book-heading .cover > svg { width: 2.6rem; height: 2.6rem }
.book-heading hgroup { flex: 1 1 12rem; margin-inline-start: .5rem }
.book-heading h1 { font-family: var(--font-local); font-weight: 500; overflow-wrap: anywhere }

.pages { display: grid; gap: .75rem; margin: 0; padding: 0; list-style: none; counter-reset: leaf }
.pages > li { position: relative; margin: 0; padding: 1.5rem 2.5rem 1.5rem 1.75rem; border: 1px solid var(--paper-edge); border-radius: var(--radius); background: var(--paper); counter-increment: leaf }
.pages > li::after { content: counter(leaf); position: absolute; inset: auto .9rem .5rem auto; color: var(--muted-foreground); font: .8rem var(--font-sans) }
.translation { white-space: pre-line; overflow-wrap: anywhere }

@media (width < 40rem) {
  .blackboard { padding: 1rem }
  .blackboard .stepper { flex-wrap: wrap }
  .blackboard .stepper > span { flex-basis: 100% }
}
