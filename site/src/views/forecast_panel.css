.panel { padding-bottom: 12px }

.panel > header {
  display: flex;
  flex-wrap: wrap;
  align-items: center;
  gap: 8px;
  padding: 12px 16px 8px;
}

.panel > header h2 { margin-inline-end: auto }

[data-measure="wind"] { --bar: light-dark(#9db3c2, #587588) }
[data-measure="waves"] { --bar: light-dark(#78b9d6, #2f7a9c) }

.measure { display: flex; align-items: center; gap: 10px }
.measure :global(svg) { width: 26px; height: 22px; color: var(--primary-text) }
.measure small { display: block }
small strong { color: var(--foreground) }
.peak, .limit { text-align: end; white-space: nowrap }

.bars {
  position: relative;
  display: grid;
  grid-template-columns: repeat(24, minmax(0, 1fr));
  height: 70px;
  margin-top: 12px;
  cursor: crosshair;
  user-select: none;

  /* A finger draws sideways, and can still scroll the page. */
  touch-action: pan-y;
}

.hour { position: relative }
.bar { position: absolute; inset: auto 1px 0; border-radius: 2px 2px 0 0 }
.bar.entered { background: var(--bar) }
.bar.raised { background: color-mix(in srgb, var(--worse) 70%, transparent) }

.value {
  position: absolute;
  bottom: 100%;
  left: 50%;
  translate: -50%;
  font-size: 10px;
  line-height: 12px;
  letter-spacing: -0.03em;
  color: var(--muted-foreground);
}

.hours { padding-block: 3px }

.windows { --block-height: 8px }
.windows li { margin: 0; line-height: 17px }
.window { border-radius: 4px; background: var(--activity) }

.activity { gap: 18px; padding-inline-start: 8px; font-size: 12px }

@media (width < 820px) {
  .panel > header { padding-inline: 12px }
  .panel > header h2 { flex: 1 0 100% }
  .segmented button { padding-inline: 6px; font-size: 12px }
  .chart { margin-top: 8px }
  .hour:nth-child(even) .value { visibility: hidden }
  .activity { gap: 8px; padding: 0 }
  .windows li { grid-template-rows: auto 10px; margin-top: 3px }
}

/* The four samples don't fit in one row. */
@media (width < 375px) {
  .segmented { display: grid; grid-template-columns: 1fr 1fr; flex: 1 0 100% }
}
