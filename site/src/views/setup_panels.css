aside { display: grid; gap: 12px; align-content: start }

.panel { display: grid; gap: 10px; align-content: start; padding: 14px }
h2 { display: flex; align-items: center; gap: 8px }
h2 :global(svg) { color: var(--primary-text) }
small { display: block; font-size: 12px; font-weight: 400; color: var(--muted-foreground) }

.boats { display: grid; gap: 6px }

.boat {
  display: grid;
  grid-template-columns: auto 1fr auto;
  align-items: center;
  gap: 8px;
  width: auto;
  padding: 7px 9px;
  border: 1px solid var(--rule);
  border-radius: 8px;
  cursor: pointer;
}

.boat:has(:checked) {
  border-color: var(--primary);
  background: color-mix(in srgb, var(--primary) 9%, transparent);
}

.boat input { margin: 0 }
.boat strong { font-weight: 600; overflow-wrap: anywhere }
.count { white-space: nowrap }

.inline { display: grid; grid-template-columns: 1fr 5.5rem; align-items: center; gap: 8px }
