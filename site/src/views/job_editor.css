.editor { width: min(46rem, 100vw - 24px); max-width: none }
form { max-width: none }
.fields { display: grid; grid-template-columns: repeat(3, minmax(0, 1fr)); gap: 12px }
.title-field { grid-column: span 2 }

/* A third of a phone's width would only show the first few characters of a turbine's name. */
@media (width < 480px) {
  .title-field, .turbine-field { grid-column: 1 / -1 }
}
