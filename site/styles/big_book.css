/* A book in large type for a whole class, and on paper. */

dialog.big-book { inset: 0; width: 100vw; max-width: none; height: 100dvh; max-height: none; margin: 0; border: 0; border-radius: 0; background: var(--paper) }
dialog.big-book[open] { display: grid; grid-template-rows: auto minmax(0, 1fr) auto }
.big-book > button { justify-self: end }
.big-book > .row { justify-content: center }
.big-book > .row button { width: 5rem; height: 3rem }
.big-book > .row span { min-width: 7rem; text-align: center }

.big-page { display: grid; place-content: safe center; justify-items: center; gap: 2rem; overflow-y: auto }
.big-page p { max-width: none; font-size: clamp(2rem, 6vw, 5.5rem); line-height: 1.5; white-space: pre-wrap; word-spacing: .15em; overflow-wrap: anywhere }
:is(.big-page, .printed-book) .cover { width: 12rem; border-radius: 50% }
:is(.big-page, .printed-book) .cover > svg { width: 7rem; height: 7rem; stroke-width: 1.1 }

.printed-book { display: none }

/* Two pages fit on a sheet, to be cut apart and stapled. */
@media print {
  .shell:has(.printed-book) > header, main:has(> .printed-book) > :not(.printed-book) { display: none }
  main:has(> .printed-book) { padding: 0 }
  .printed-book { display: block; margin: 0 }
  .printed-book > div { display: flex; flex-direction: column; align-items: center; justify-content: center; gap: 4mm; min-height: 122mm; padding: 6mm; break-inside: avoid }
  .printed-book > div:nth-child(odd) { border-bottom: 1px dashed #999 }
  .printed-book .frame { flex: 1; align-self: stretch; min-height: 35mm; border: 1px solid #777; border-radius: 4mm }
  .printed-book p { margin: 0; font-size: 28pt; line-height: 1.45; white-space: pre-wrap; word-spacing: .15em; overflow-wrap: anywhere }
}
