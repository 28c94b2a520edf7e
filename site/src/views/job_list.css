.left-off-panel#lost { border-color: color-mix(in srgb, var(--alarm) 45%, var(--rule)) }
.reason { font-weight: 550 }
