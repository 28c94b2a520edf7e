.pair { display: grid; grid-template-columns: 2fr 1fr; gap: 12px }
input[inputmode="decimal"] { width: 4.5rem; text-align: end }
