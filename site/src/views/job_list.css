.panel { overflow: clip }
.panel > header { padding-block: 12px 8px }
.column-title { text-align: end; font-size: 12px; color: var(--muted-foreground) }
.nothing { margin: 0; padding: 28px 16px; text-align: center; color: var(--muted-foreground) }

.jobs { margin: 0; padding: 0; list-style: none }
.job { margin: 0; border-top: 1px solid var(--rule) }

.job-name { display: flex; align-items: center; gap: 10px; padding-block: 8px; min-width: 0 }
.job-name small { display: block; font-size: 12px; color: var(--muted-foreground) }
.title { font-weight: 600; overflow-wrap: anywhere }

.rank {
  flex: none;
  display: grid;
  place-items: center;
  width: 26px;
  height: 26px;
  border-radius: 50%;
  background: var(--paper);
  font-size: 12px;
  font-weight: 650;
}

#fits .job:first-child .rank { background: var(--primary); color: var(--primary-foreground) }

.figures { display: grid; justify-items: end; gap: 1px }

.left-off .title { font-weight: 500 }
.left-off .saved { color: var(--muted-foreground) }
.left-off :global(.stage) { opacity: 0.35 }
.reason { color: var(--alarm); font-weight: 550 }

/* The time in which an attempt's next stage found no room. */
.stuck {
  min-width: 3px;
  border-left: 3px solid var(--alarm);
  background: repeating-linear-gradient(
    -45deg,
    transparent 0 4px,
    color-mix(in srgb, var(--alarm) 35%, transparent) 4px 6px
  );
}

.margin {
  padding: 0 7px;
  border-radius: 9px;
  background: color-mix(in srgb, var(--grade) 13%, transparent);
  color: var(--grade);
  font-size: 11px;
  font-weight: 600;
  line-height: 17px;
  white-space: nowrap;
}

#lost { border-color: color-mix(in srgb, var(--alarm) 45%, var(--rule)) }
