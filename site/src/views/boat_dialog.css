.pair { display: grid; grid-template-columns: 3fr 2fr; align-items: end; gap: 12px }
input[inputmode="decimal"] { width: 4rem; text-align: end }
form :global(:is(td, th)) { padding-inline: 0 }
