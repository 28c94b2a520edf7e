/* Checkboxes that look like tags. */
.chips { display: flex; flex-flow: row wrap; gap: 6px; margin: 0; padding: 0; border: 0 }
.chips legend { margin-bottom: 6px; padding: 0; font-size: inherit; font-weight: 500 }

.chips label {
  display: inline-flex;
  align-items: center;
  gap: 6px;
  margin: 0;
  padding: 4px 10px 4px 7px;
  border: 1px solid var(--rule);
  border-radius: 8px;
  font-size: 12.5px;
  cursor: pointer;
}

.chips label:has(:checked) { background: color-mix(in srgb, var(--primary) 9%, transparent) }
.chips input { margin: 0 }
