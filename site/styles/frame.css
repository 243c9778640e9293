/* The frame around the screens, and signing in. */

/* The stripe has the colors of a bilum. */
.shell > header {
  padding-block: .75rem .5rem;
  border-top: 5px solid;
  border-image: repeating-linear-gradient(115deg, #b5382a 0 18px, #e9a923 18px 36px, #2a2420 36px 54px, #1d6b4f 54px 72px) 5 0 0;
}

.with-aside { display: grid; grid-template-columns: minmax(0, 1fr) 24rem; gap: 2rem 2.5rem; align-items: start }
.with-aside > aside:has(section) { --gap: 1.5rem }
.with-aside section { --gap: .6rem }
.with-aside h2 { margin: 0; font-size: 1.05rem }
@media (width < 60rem) {
  .with-aside { grid-template-columns: minmax(0, 1fr) }
}

.short-form { max-width: 28rem }

.welcome { display: grid; grid-template-columns: repeat(auto-fit, minmax(min(20rem, 100%), 1fr)); align-items: center; gap: 2rem 3rem; max-width: 64rem; min-height: 92dvh; margin-inline: auto; padding: 1.5rem }
.welcome h1 { color: var(--primary-text); font-size: clamp(1.8rem, 4vw, 2.8rem); line-height: 1.1 }
.welcome figure { margin: 0 }

.sign-in { width: 100%; max-width: 24rem; margin-inline: auto }
.signed-out { visibility: hidden }
.sign-in-again { width: 26rem; border: 0; background: none; box-shadow: none }
.sign-in-again[open] { display: grid; gap: 1rem }
.sign-in-again > .row { order: -1 }
.sign-in-again::backdrop { background: var(--background) }
fieldset[name=code] { display: contents }
