@import "stet/look";

@palette { color: #d9b25f; gray: warm }

:root {
  --font-heading: "Iowan Old Style", "Palatino Linotype", Palatino, Georgia, serif;
  --brass: #e6c778;
  --spark: #6ff0ff;
  --hairline: rgb(230 199 120 / 0.2);
}

body {
  background: radial-gradient(90rem 46rem at 38% 16rem, #33251a, #120d0a 75%) no-repeat #120d0a;
}

main {
  max-width: 96rem;
  background: none;
  margin-inline: auto;
  padding: 1.1rem clamp(0.6rem, 2vw, 2rem) 3rem;
}

h1, h2 { font-family: var(--font-heading); font-weight: 400; color: var(--brass); }
h1 { font-size: clamp(1.25rem, 3vw, 2.1rem); letter-spacing: 0.01em; margin: 0; }

.hints {
  display: flex;
  flex-wrap: wrap;
  justify-content: center;
  gap: 0 1.6em;
  margin: 0;
  padding: 0;
  list-style: none;
  font-size: 0.85rem;
  color: #c9b99f;
}

.hints b { color: #fff3d1; }

main > header {
  display: flex;
  flex-wrap: wrap;
  align-items: center;
  justify-content: space-between;
  gap: 0.2rem 1.5rem;
  margin-bottom: 0.6rem;
}

.switches { --gap: 1.4rem; }

/* It keeps its room, so that the counter doesn't shift under the first press. */
.switches .done { visibility: hidden; }

.controls { --gap: 0.5rem; margin: 0.3rem 0.6% 0.6rem; }
.tidying { margin-left: auto; }

.beside {
  display: grid;
  grid-template-columns: minmax(0, 1fr) 19.5rem;
  gap: 1.25rem;
}

/* src/notice.stet places the notice. Taps pass through it, so it has no button to dismiss it. Only
   the newest is shown, since they all say the same. */
.toasts, .toast { pointer-events: none; }
.toasts { padding-block: 0.3rem; }
.toast { width: fit-content; margin: 0 auto; padding-inline: 0.8rem; animation: none; }
.toast + .toast, .toast-dismiss { display: none; }

.below { margin-top: 3rem; }
.below h2 { margin-bottom: 0.4rem; font-size: 1.4rem; }
.book { --background: #120d0a; --card: #120d0a; margin-inline: 0.6%; }
.book p { margin-bottom: 0.8rem; }
.tally { color: var(--foreground); white-space: nowrap; }

@media (max-width: 600px) {
  main > header, .controls { justify-content: center; }
  .hints { font-size: 0.78rem; gap: 0 1em; }
  .tidying { margin-left: 0; }
}

@media (max-width: 960px) {
  .beside { grid-template-columns: minmax(0, 1fr); }
}

/* While the mint is open, it fits in the window together with the counter and the buttons. The
   counter gives way as far as it must, by --kept-free. In a wide window the mint is beside them. */
.minting { --kept-free: 7.5rem; grid-template-rows: auto 1fr; gap: 0.6rem 1.25rem; align-items: start; }
.minting .bench { grid-row: span 2; display: grid; grid-template-columns: minmax(0, 1fr); }
.minting .stage { width: 100%; }
.minting .drawer { order: 1; }

@media (max-width: 960px) {
  .minting { grid-template-columns: minmax(0, 1fr) 19rem; column-gap: 0.5rem; }
  .minting .bench { grid-row: auto; }
  .minting .loupe { order: 2; grid-column: 1 / -1; }
  .minting .hints { display: none; }
}

/* In a tall one it's beneath them. */
@media (max-width: 960px) and (orientation: portrait) {
  .minting { --kept-free: min(26rem, 70svh); grid-template-columns: minmax(0, 1fr); gap: 0.3rem; }
  .minting .bench { display: contents; }
  .minting .controls { margin: 0; }
  .minting .mint, .minting .drawer { grid-column: 1 / -1; }
}

/* On a phone the counter stays turned, and the buttons move to its side. */
@media (max-width: 600px) and (orientation: portrait) {
  .minting {
    --kept-free: min(19rem, 62svh);
    grid-template-columns: min(100% - 9rem, (100svh - var(--kept-free)) * 184 / 276) minmax(0, 1fr);
  }

  .minting .controls { align-self: center; }
}

@media (max-width: 600px) {
  .minting .controls { --gap: 0.3rem; }
  .minting .controls .row { --gap: 0.3rem; justify-content: center; }
  .minting .controls button { padding-inline: 0.4rem; font-size: 0.8rem; }
  .minting .segmented button { padding-inline: 0.3rem; }
  .minting .controls .muted { display: none; }
}
