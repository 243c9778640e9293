/* A story's text, its highlights, and what the check says about it. */

mark { border-radius: 4px; background: var(--later); box-shadow: 0 2px var(--later-edge); color: inherit; padding: 0 }
mark.never { background: var(--never); box-shadow: none; text-decoration: underline wavy var(--never-edge) 1.5px; text-decoration-skip-ink: none; text-underline-offset: .3em }

.editor { max-width: none }

/* What typing changes above the story keeps its size, so that the story stays still. */
.save-status { flex: none; width: 7em; line-height: 1; text-align: end }
.unsaid { visibility: hidden }

/* A refusal goes above the story, near the buttons that led to it. */
.editor > .form-error { order: -1; max-width: none }

/* On a phone the check comes straight after the story, and elsewhere it's beside all the fields. */
@media (width >= 60rem) {
  .editor .with-aside { grid-template-rows: auto 1fr; row-gap: 1.25rem }
  .editor aside { grid-area: 1 / 2 / 3 }
}

.notice { display: flex; flex-wrap: wrap; align-items: center; gap: .5rem 1rem; padding: .65rem 1rem; border-radius: var(--radius); background: var(--whole) }
.notice.attention { background: color-mix(in srgb, var(--later) 55%, transparent) }
.notice button:not(.primary) { background: var(--background) }
.notice p { flex: 1 1 18rem; max-width: none; margin: 0; white-space: pre-line; overflow-wrap: anywhere }

.keys { max-height: 8rem; overflow-y: auto }

.writing-paper { padding: .75rem 1.5rem 1.25rem; border: 1px solid var(--paper-edge); border-radius: var(--radius); background: var(--paper) }
.writing-paper:has(textarea:focus) { outline: 2px solid var(--ring); outline-offset: -1px }
.story-title, .story-text { white-space: pre-wrap; overflow-wrap: anywhere }
.story-title { margin-bottom: .75rem; padding-bottom: .25rem; border-bottom: 1px solid var(--paper-edge); font-size: 1.9rem; line-height: 1.7 }
.story-text { font-size: 1.45rem; line-height: 1.75 }

/* The textarea and the copy under it must break their lines in just the same places. */
.highlighter { display: grid; grid-template-columns: minmax(0, 1fr); font-kerning: none }
.highlighter > :is(div, textarea) {
  grid-area: 1 / 1;
  width: 100%;
  height: auto;
  min-height: 0;
  max-height: none;
  padding: 0;
  border: 0;
  border-radius: 0;
  outline: 0;
  background: none;
  box-shadow: none;
  font: inherit;
  letter-spacing: inherit;
  overflow-wrap: inherit;
}
.highlighter > div { color: transparent }
.highlighter > div::after { content: " " }
.highlighter > textarea { position: relative; overflow: hidden; resize: none }
.highlighter > .field-error { font: .875rem var(--font-sans) }
.highlighter.story-text > div { min-height: 16rem }

.verdict { display: grid; grid-template-columns: auto 1fr; align-items: center; gap: .15rem .6rem; padding: 1rem; border-radius: var(--radius); background: color-mix(in srgb, var(--later) 55%, transparent) }
.verdict.fits { background: light-dark(#dcf1e3, #173a29) }
.verdict.never { background: color-mix(in srgb, var(--never) 55%, transparent) }
.verdict svg { width: 1.5rem; height: 1.5rem }
.verdict strong { font-size: 1.2rem }
.verdict p { grid-column: 2; margin: 0; font-size: .875rem }

.hard-words { margin: 0; padding: 0; list-style: none }
.hard-words li { display: flex; flex-wrap: wrap; align-items: center; justify-content: space-between; gap: .25rem 1rem; margin: 0; padding-block: .5rem; border-top: 1px solid var(--border) }
.hard-words small { color: var(--muted-foreground) }
.split-word { display: flex; flex-wrap: wrap; font-size: 1.15rem }
.split-word > span + span::before { content: "·"; margin-inline: .1em; color: var(--muted-foreground) }

.word-bank { display: flex; flex-wrap: wrap; gap: .15rem 1rem; margin: 0; padding: 0; font-size: 1.1rem; list-style: none }
.word-bank li { margin: 0; overflow-wrap: anywhere }
.word-bank .new { color: var(--primary-text); font-weight: 700 }

@media (width < 40rem) {
  .save-status { width: 4.8em }
  .writing-paper { padding-inline: 1rem }
  .story-title { font-size: 1.5rem }
  .story-text { font-size: 1.2rem }
  .highlighter.story-text > div { min-height: 8rem }
}
