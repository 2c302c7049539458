.loupe {
  display: flex;
  flex-direction: column;
  overflow: hidden;
  border: 1px solid var(--hairline);
  border-radius: 1rem;
  background: #0d0907b0;
}

canvas { flex: 1 0 11rem; width: 100%; height: 11rem; min-height: 0; max-height: 17rem; background: #2c1a10; }
.readings { padding: 0.9rem 1rem 0.6rem; }
.history { margin-block: auto; padding: 0.4rem 0.8rem 0.9rem; }
.history small { padding-left: 0.2rem; font-size: 0.75rem; color: var(--muted-foreground); }
h2 { font-size: 1.2rem; overflow-wrap: anywhere; }

ol {
  display: grid;
  grid-template-columns: repeat(4, 1fr);
  gap: 3px;
  margin: 0.7rem 0 0.9rem;
  padding: 0;
  list-style: none;
  font-size: 0.8rem;
  text-align: center;
}

li { margin: 0; padding-top: 0.25rem; border-top: 3px solid var(--hairline); color: var(--muted-foreground); }
li[aria-current="true"] { border-color: var(--brass); color: #fff3d1; }

dl { display: grid; grid-template-columns: repeat(6, minmax(0, 1fr)); gap: 0.6rem 0; margin: 0; }
dl > div { grid-column: span 2; }
dt { font-size: 0.75rem; color: var(--muted-foreground); }
dd { margin: 0; font-size: 0.9rem; font-variant-numeric: tabular-nums; white-space: nowrap; }
dd small { font-size: 0.75rem; }
dl > .laps { grid-column: span 3; color: var(--spark); }
dl > .turns { grid-column: span 3; color: var(--brass); }
.laps dd, .turns dd { font-size: 1.6rem; line-height: 1.2; }

@media (600px < width <= 960px) {
  .loupe { display: grid; grid-template-columns: 1fr 19rem 1fr; }
  canvas { height: 100%; contain: size; }
}

/* Forced colors make every border and word alike, so the mark is in the theme's own colors. */
@media (forced-colors: active) {
  li[aria-current="true"] { forced-color-adjust: none; border-color: CanvasText; background: Highlight; color: HighlightText; }
}
