.day-panel { border-color: color-mix(in srgb, var(--primary) 55%, var(--rule)) }

/* It's about as tall as the day that it waits for, so that the lists don't jump. */
.planning { display: flex; align-items: center; justify-content: center; gap: 10px; min-height: 27rem }

li { margin: 0 }
.boat-lane, .teams li, .calls { border-top: 1px solid var(--rule) }
.boat-lane { background: color-mix(in srgb, var(--primary) 5%, transparent) }

.name { display: flex; align-items: center; gap: 10px; min-width: 0; padding-block: 7px; overflow-wrap: anywhere }
.name :global(svg) { flex: none; width: 26px; height: 18px; color: var(--primary-text) }
.name strong { font-weight: 600 }
.name small { display: block }

.figures { white-space: nowrap }
.day-saved { font-size: 17px }
.chance strong { color: var(--foreground) }
.in-hand.alarm { font-weight: 550 }

.latest { height: calc(var(--block-height, 20px) + 8px); border-left: 2px solid var(--foreground) }

.calls { columns: 22rem; padding: 10px 16px; font-size: 13px }

.calls li {
  margin-bottom: 3px;
  padding-inline-start: 3.9em;
  border-inline-start: 3px solid var(--activity);
  text-indent: -3.3em;
  overflow-wrap: anywhere;
  break-inside: avoid;
}

.calls strong { margin-inline-end: 0.3em }

.day-notes { column-gap: 14px }
.day-notes small { flex: 1 1 20rem }
.too-many { flex: 1 0 100%; margin: 0; font-size: 13px; color: var(--worse) }

@media (width < 820px) {
  .boat-lane, .teams li { grid-template-rows: auto 28px; padding-bottom: 8px }
  .calls, .day-notes { padding-inline: 12px }
}
