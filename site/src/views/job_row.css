.job { margin: 0; border-top: 1px solid var(--rule) }
.job.open, .summary:hover { background: color-mix(in srgb, var(--primary) 4%, transparent) }

.summary { width: 100%; border-radius: 0; text-align: start; cursor: pointer; outline-offset: -2px }

.job-name { display: flex; align-items: center; gap: 10px; padding-block: 8px; min-width: 0; overflow-wrap: anywhere }
.job-name small { display: block }
.title { font-weight: 600 }
.job-name .badge { margin-inline-start: 6px; padding-block: 0; font-size: 11px; line-height: 16px }

.rank {
  flex: none;
  display: grid;
  place-items: center;
  width: 26px;
  height: 26px;
  border-radius: 50%;
  background: var(--paper);
  font-size: 12px;
  font-weight: 650;
}

.rank.best { background: var(--primary); color: var(--primary-foreground) }
.rank :global(svg) { width: 13px; height: 13px; color: var(--muted-foreground) }

.chevron { flex: none; margin-inline-start: auto; color: var(--muted-foreground) }
.open .chevron { rotate: 180deg }

.unranked .title { font-weight: 500 }
.unranked .saved { font-weight: 400; color: var(--muted-foreground) }
.unranked .summary :global(.stage) { opacity: 0.35 }

@media (width < 820px) {
  .summary { grid-template-rows: auto 28px; padding-bottom: 8px }
  .chevron { display: none }
}
