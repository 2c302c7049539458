/* These proportions are those of the frames in picture/camera.stet. A finger on the counter can't
   scroll the page, so the counter never fills the window's height. */
.stage {
  --shape: 332 / 160;
  position: relative;
  aspect-ratio: var(--shape);
  max-width: calc((100svh - var(--kept-free, 3.5rem)) * var(--shape));
  margin-inline: auto;
}

canvas { position: absolute; inset: 0; width: 100%; height: 100%; }
#coins { cursor: pointer; touch-action: none; user-select: none; -webkit-user-select: none; -webkit-tap-highlight-color: transparent; }
#coins.holding { cursor: grabbing; }

@media (max-width: 600px) and (orientation: portrait) {
  .stage { --shape: 184 / 276; }
}
