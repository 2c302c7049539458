/* These proportions are those of the frames in picture/camera.stet. */
.stage { position: relative; aspect-ratio: 332 / 160; }
canvas { position: absolute; inset: 0; width: 100%; height: 100%; }
#coins { cursor: pointer; touch-action: none; user-select: none; -webkit-user-select: none; -webkit-tap-highlight-color: transparent; }
#coins.holding { cursor: grabbing; }

@media (max-width: 600px) and (orientation: portrait) {
  .stage { aspect-ratio: 184 / 276; }
}
