.work { display: grid; gap: 8px }
.work p { margin: 0 }
.work > button { justify-self: start }

.stage-fields { flex: 1; display: flex; flex-wrap: wrap; align-items: center; gap: 6px; min-width: 0 }
.stage-fields > :global(input) { flex: 1 1 10rem; width: auto; min-width: 0 }
.stage-fields select { width: auto }
.stage-fields label { white-space: nowrap }
.stage-fields :global(.field-error) { order: 1; flex: 1 0 100%; margin: 0 }
