/* Letter cards, the alphabet chart and the list of lessons. */

.tiles, .alphabet { display: flex; flex-flow: row wrap; gap: .4rem; margin: 0; padding: 0; list-style: none }

.tile {
  min-width: 2.4rem;
  padding: .2rem .6rem;
  border: 1px solid var(--paper-edge);
  border-bottom-width: 3px;
  border-radius: 8px;
  background: var(--paper);
  color: var(--foreground);
  font: 1.2rem/1.5 var(--font-local);
  text-align: center;
}
.tile.whole { padding-inline: .8rem; border-color: var(--whole-edge); border-radius: 2rem; background: var(--whole) }
button.tile:hover { border-color: var(--primary) }

.alphabet { display: grid; grid-template-columns: repeat(auto-fill, minmax(5rem, 1fr)); gap: .5rem }
.alphabet > li { position: relative; display: block; padding: 0; border: 1px solid var(--paper-edge); border-bottom-width: 3px; border-radius: var(--radius); background: var(--paper) }
/* This is the handle that a letter is dragged by. */
.alphabet > li > button:not(.chart-letter) { position: absolute; inset: 0 auto auto 0; opacity: .5 }
.chart-letter { display: grid; justify-items: center; gap: 0; width: 100%; padding: .9rem .25rem .5rem }
.chart-letter b { font: 1.8rem/1.3 var(--font-local); overflow-wrap: anywhere }
.chart-letter small { font-size: .75rem }
.chart-letter small:not(.warning) { color: var(--muted-foreground) }

.lessons { margin: 0; padding: 0; list-style: none }
.lessons > li { display: flex; flex-wrap: wrap; align-items: center; gap: .4rem .75rem; min-height: 3.75rem; margin: 0; padding-block: .5rem; border-top: 1px solid var(--border) }
.lessons h3 { flex: 0 0 7rem; margin: 0; font-size: .95rem }
.lessons .tiles { flex: 1; min-width: 0; min-height: 2.4rem }
.lessons .tiles > li:not(.tile) { gap: 0; padding: 0; border: 0; background: none; box-shadow: none }

/* A number takes the same room as the words that stand in for it, so that no card moves when it comes. */
.story-count { display: flex; flex: 0 0 7.5rem; align-items: center; justify-content: end; min-height: 2rem; padding-inline: .6rem; font-size: .9rem; white-space: nowrap }
.story-count[aria-expanded=true] svg { rotate: 180deg }
.lessons.unfit h3 { flex: 1 }

.lesson-stories { flex: 0 0 100%; order: 1; min-width: 0; margin: 0; padding: 0 0 0 7.75rem; list-style: none }
.lesson-stories li { display: flex; align-items: center; gap: .75rem; margin: 0; padding-block: .35rem }
.lesson-stories div { flex: 1; min-width: 0; overflow-wrap: anywhere }
.lesson-stories small { display: block }
.lesson-stories .badge { flex: none }

@media (width < 40rem) {
  .lessons h3 { flex-basis: 4.8rem; font-size: .85rem }

  /* The cards need the width, so the number goes below them. */
  .tiles ~ .story-count { flex-basis: calc(100% - 4.95rem); justify-content: start; order: 1; margin-inline-start: 4.95rem }
  .lesson-stories { padding-inline-start: .75rem }
}

/* This stays in sight below the header, however far down the board a card is dragged. */
.notice.plan-status.attention { position: sticky; top: 3.75rem; z-index: 2; background: color-mix(in srgb, var(--later) 55%, var(--background)) }
#changes { scroll-margin-top: 10rem }

.changes { margin: 0; padding: 0; list-style: none }
.changes li { margin: 0; padding-block: .4rem; border-top: 1px solid var(--border); overflow-wrap: anywhere }

.still-checking { display: grid }
.still-checking > * { --gap: 1.5rem; grid-area: 1 / 1; min-width: 0 }

.order-chooser { width: auto; align-self: start; justify-self: start }

.stepper { display: flex; align-items: center; gap: .35rem }
.stepper > span { margin-inline-end: .4rem; font-weight: 600 }
.stepper select { width: auto; min-width: 4.2rem; font-weight: 700 }
