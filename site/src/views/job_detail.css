.detail { padding-block: 4px 14px; border-top: 1px dashed var(--rule); --block-height: 14px }

.stages li { margin: 0 }

.stage-name {
  display: flex;
  align-items: baseline;
  justify-content: space-between;
  gap: 8px;
  padding-block: 3px;
  font-size: 12.5px;
}

.stage-name small { flex: none; font-size: 11px }
.stage-name .activity { overflow-wrap: anywhere }
.stage-times { text-align: end }

.over-limits, .no-way-off { height: 100%; background: light-dark(#d63a3021, #ff4d4033) }
.workable { height: 10px; border-radius: 3px; background: light-dark(#58c08e, #2f9c6a) }

.departure .stage-name { padding-block: 8px }

/* The slider overhangs its lane by half a thumb, so that the thumb points at the time. */
.departure input {
  position: absolute;
  top: 0;
  left: -8px;
  width: calc(100% + 16px);
  max-width: none;
  height: 100%;
  margin: 0;
}

.notes { display: grid; gap: 6px; padding: 12px 16px 0 }
.notes p { max-width: 60rem; margin: 0; overflow-wrap: anywhere }
.own-trip { color: var(--worse); font-weight: 550 }
.facts { font-size: 13px; color: var(--muted-foreground) }
.buttons { display: flex; flex-wrap: wrap; align-items: center; gap: 8px; margin-top: 4px }
.leave-out { display: flex; align-items: center; gap: 6px; width: auto; margin: 0 4px; font-size: 13px }
.leave-out input { margin: 0 }
.key { margin-inline-start: auto }

@media (width < 820px) {
  .track { grid-template-rows: auto 18px }
  .stage-name { justify-content: start }
  .notes { padding-inline: 12px }
}
