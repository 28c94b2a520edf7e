.lane {
  position: relative;
  display: block;
  align-self: stretch;
  background: linear-gradient(to right, var(--rule) 1px, transparent 1px) 0 0 / calc(100% / 12) 100%;
  box-shadow: 1px 0 var(--rule);
}

.block { position: absolute; top: 50%; height: var(--block-height, 20px); translate: 0 -50% }
.off-shift { height: 100%; background: var(--night) }

/* A job's blocks slide to their new times. The day's `afloat` and `leg` look the same, but jump. */
.at-sea, .afloat { height: 0; border-top: 2px dotted var(--muted-foreground) }
.stage, .leg { background: var(--activity); border-inline: 0.5px solid var(--panel); border-radius: 4px }
.at-sea, .stage { transition: left 0.18s, width 0.18s }

/* Stripes mark a stage that can be paused. */
.stage.can-pause {
  background-image: repeating-linear-gradient(to right, transparent 0 4px, #ffffff47 4px 6px);
}

/* The time in which an attempt's next stage found no room. */
.stuck {
  min-width: 3px;
  border-left: 3px solid var(--alarm);
  background: repeating-linear-gradient(
    -45deg,
    transparent 0 4px,
    color-mix(in srgb, var(--alarm) 35%, transparent) 4px 6px
  );
}

.axis {
  display: grid;
  grid-template-columns: repeat(12, 1fr);
  font-size: 11px;
  color: var(--muted-foreground);
}

.axis > span { justify-self: start; translate: -50% }

@media (prefers-reduced-motion: reduce) {
  .at-sea, .stage { transition: none }
}
