.hours { max-height: calc(100dvh - 15rem); margin-top: 8px; border: 1px solid var(--rule) }
.hours :global(:is(td, th)) { height: 26px; padding: 2px 8px }
