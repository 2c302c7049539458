.drawer { display: grid; grid-template-columns: minmax(0, 1fr) auto; gap: 0.6rem; margin: 0 0.6%; }
.tools { display: grid; align-content: center; gap: 0.5rem; }

.tray {
  display: grid;
  grid-template-columns: repeat(6, minmax(0, 1fr));
  gap: 0.25rem;
  margin: 0;
  padding: 0.5rem;
  border: 4px solid #3b2416;
  border-radius: 1rem;
  background: radial-gradient(at 50% 20%, #531a22, #2e0d13);
  box-shadow: inset 0 2px 12px #000b, 0 4px 0 #1a0f09;
}

label {
  position: relative;
  display: flex;
  flex-direction: column;
  align-items: center;
  gap: 0;
  padding: 0.35rem 0.1rem;
  border-radius: 0.6rem;
  text-align: center;
}

label:hover { background: #ffffff0a; }
label.chosen { background: #e6c7781c; box-shadow: inset 0 0 0 1px var(--brass); }
label:has(:focus-visible) { outline: 2px solid var(--brass); }

/* The radio button covers its whole compartment, unseen. */
input { position: absolute; inset: 0; z-index: 1; width: 100%; height: 100%; margin: 0; opacity: 0; cursor: pointer; }

.well {
  display: grid;
  place-items: center;
  width: min(100%, 5.6rem);
  aspect-ratio: 1;
  border-radius: 50%;
  background: #0004;
  box-shadow: inset 0 3px 7px #000a, 0 1px 0 #ffffff14;
}

/* Smaller wells keep a second row in sight on a laptop. */
.tray:has(label:nth-of-type(7)) .well { width: min(100%, 3.5rem); }

canvas { filter: drop-shadow(0 2px 1px #000c); transition: rotate 0.4s; }
label:hover canvas { rotate: -14deg; }

strong { margin-top: 0.2rem; font: 1.05rem/1.3 var(--font-heading); color: #f6e7c4; }
label:nth-of-type(n + 7) strong { overflow-wrap: anywhere; }
small { display: grid; font-size: 0.74rem; line-height: 1.3; color: #d3b3a8; }

@media (max-width: 600px) {
  .drawer { grid-template-columns: minmax(0, 1fr); }
  .tools { grid-auto-flow: column; justify-content: center; }
  .tray { gap: 0; padding: 0.25rem; }
  strong { font-size: 0.8rem; }
  small { display: none; }
}

/* Forced colors drop backgrounds and shadows, so the mark is in the theme's own colors. */
@media (forced-colors: active) {
  label.chosen { forced-color-adjust: none; background: Highlight; box-shadow: none; }
  label:has(:focus-visible) { outline-color: CanvasText; outline-offset: 1px; }
  .chosen :is(strong, small) { color: HighlightText; }
}
