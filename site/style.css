@import "stet/look";
@import "./styles/big_book.css";
@import "./styles/covers.css";
@import "./styles/frame.css";
@import "./styles/lessons.css";
@import "./styles/library.css";
@import "./styles/writing.css";

@palette { color: #1d6b4f; gray: warm }

:root {
  --radius: 10px;
  --font-size: 16px;

  /* Andika was drawn for new readers, and literacy projects often have it installed. */
  --font-local: Andika, "Andika New Basic", "Noto Sans", "DejaVu Sans", Verdana, sans-serif;

  --paper: light-dark(#fffaf0, #26221b);
  --paper-edge: light-dark(#e2d3b4, #4d4433);
  --whole: light-dark(#e3eefb, #1d3046);
  --whole-edge: light-dark(#a9c5e8, #3d5f88);

  /* A letter that a later lesson teaches, and one that none does. */
  --later: light-dark(#ffe08a, #6a4e06);
  --later-edge: light-dark(#c78a00, #e9b53c);
  --never: light-dark(#ffcfc7, #70251c);
  --never-edge: light-dark(#b5382a, #ff9c8e);
}

/* Anything that's written in the local language. */
.local { font-family: var(--font-local); font-variant-ligatures: none }
