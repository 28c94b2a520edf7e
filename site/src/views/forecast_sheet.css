.hours { max-height: calc(100dvh - 13rem); margin-top: 8px }
.hours :global(:is(td, th)) { height: 26px; padding: 2px 8px }
