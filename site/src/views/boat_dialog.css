.pair { display: grid; grid-template-columns: 3fr 2fr; column-gap: 12px }
input[inputmode="decimal"] { width: 4rem; text-align: end }
form :global(:is(td, th)) { padding-inline: 0 }
form :global(td .field-error) { padding-inline-start: 6px; font-size: 11px; line-height: 1.2; white-space: normal }
form :global(tr:has(.field-error) td) { vertical-align: baseline }
