.panel { overflow: clip }
#lost { border-color: color-mix(in srgb, var(--alarm) 45%, var(--rule)) }

/* The slider sticks to the top of the window, and mustn't cover the control that gets the focus. */
.panel :global(:is(button, input)) { scroll-margin-top: 8rem }

header { padding-block: 12px 8px }
.figures-title { text-align: end; font-size: 12px; color: var(--muted-foreground) }
.nothing { margin: 0; padding: 28px 16px; text-align: center; color: var(--muted-foreground) }

ol, ul { margin: 0; padding: 0; list-style: none }
.reason { color: var(--alarm); font-weight: 550 }

footer {
  display: flex;
  flex-wrap: wrap;
  align-items: center;
  justify-content: space-between;
  gap: 8px;
  padding: 10px 16px;
  border-top: 1px solid var(--rule);
}

footer small { font-size: 12px; color: var(--muted-foreground) }
