.panel { overflow: clip }

/* The slider sticks to the top of the window, and mustn't cover the control that gets the focus. */
.panel :global(:is(button, input)) { scroll-margin-top: 8rem }

header { padding-block: 12px 8px }
.figures-title { text-align: end }
.no-rows { margin: 0; padding: 28px 16px; text-align: center; color: var(--muted-foreground) }

footer {
  display: flex;
  flex-wrap: wrap;
  align-items: center;
  justify-content: space-between;
  gap: 8px;
  padding: 10px 16px;
  border-top: 1px solid var(--rule);
}
