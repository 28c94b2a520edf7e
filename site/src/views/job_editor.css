.editor { width: min(46rem, 100vw - 24px); max-width: none }
form { max-width: none }
.fields { display: grid; grid-template-columns: repeat(3, minmax(0, 1fr)); gap: 12px }
.title-field { grid-column: span 2 }
