aside { display: grid; gap: 12px; align-content: start }

.panel { display: grid; gap: 10px; align-content: start; padding: 14px }
h2 { display: flex; align-items: center; gap: 8px }
h2 :global(svg) { color: var(--primary-text) }
small { display: block; font-weight: 400 }

.boats { display: grid; gap: 6px }

.boat {
  display: flex;
  align-items: center;
  gap: 8px;
  width: auto;
  padding: 7px 9px;
  border: 1px solid var(--rule);
  border-radius: 8px;
  cursor: pointer;
}

.boat:has(:checked) {
  border-color: var(--primary);
  background: color-mix(in srgb, var(--primary) 9%, transparent);
}

.boat input { margin: 0 }
.boat strong { font-weight: 600; overflow-wrap: anywhere }
.count { margin-inline-start: auto; white-space: nowrap }

.inline { display: flex; justify-content: space-between; align-items: center; gap: 8px }
.inline :is(select, input) { flex: none; width: 5.5rem; margin: 0 }

.holders { display: grid; gap: 4px; margin: 0; padding: 0; border: 0 }
.holders legend { margin-bottom: 6px; padding: 0; font-size: inherit; font-weight: 500 }
.holders label { font-weight: 400 }

.setup-link { display: none; justify-content: space-between; padding-block: 10px; text-decoration: none }
.setup-link span { color: var(--foreground); overflow-wrap: anywhere }

@media (width < 1200px) {
  .setup-link { display: flex }
  aside { order: 1; grid-template-columns: repeat(auto-fit, minmax(15rem, 1fr)) }
}
