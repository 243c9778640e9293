/* Covers, and the lists of stories that show them. */

.cover {
  display: grid;
  flex: none;
  place-items: center;
  width: 2.75rem;
  aspect-ratio: 1;
  border-radius: 8px;
  background: light-dark(oklch(.91 .065 var(--hue)), oklch(.35 .06 var(--hue)));
  color: light-dark(oklch(.36 .09 var(--hue)), oklch(.92 .06 var(--hue)));
}
.cover > svg { width: 1.6rem; height: 1.6rem; stroke-width: 1.6 }
.cover.flame { --hue: 30 }
.cover.earth { --hue: 62 }
.cover.gold { --hue: 95 }
.cover.leaf { --hue: 145 }
.cover.water { --hue: 225 }
.cover.dusk { --hue: 305 }

.pictures { display: flex; flex-flow: row wrap; gap: .5rem }
.pictures label { position: relative; display: block; padding: 0 }
.pictures input { position: absolute; inset: 0; width: 100%; height: 100%; margin: 0; opacity: 0; cursor: pointer }
.pictures :checked + .cover { outline: 2px solid var(--primary); outline-offset: 2px }
.pictures :focus-visible + .cover { outline-width: 4px }

.story-list { padding: 0; list-style: none }
.story-list li { position: relative; display: flex; flex-wrap: wrap; align-items: center; gap: .5rem 1rem; margin: 0; padding: .75rem .5rem; border-top: 1px solid var(--border) }
.story-list li:hover { background: var(--muted) }
.story-list .cover + div { display: grid; flex: 1 1 16rem; min-width: 0 }
.story-list a { color: inherit; font-size: 1.15rem; text-decoration: none; overflow-wrap: anywhere }
.story-list a::after { content: ""; position: absolute; inset: 0 }
.story-list small { color: var(--muted-foreground) }
