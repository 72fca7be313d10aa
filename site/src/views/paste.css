.paste { width: min(46rem, 100vw - 1.5rem); max-width: none }
.paste[open] { display: grid; grid-template-columns: minmax(0, 1fr); gap: 0.75rem }
.paste > * { margin: 0 }

textarea {
  field-sizing: fixed;
  width: 100%;
  height: 11rem;
  font: 0.8rem / 1.5 ui-monospace, monospace;
  white-space: pre;
}

.fields { display: grid; grid-template-columns: repeat(auto-fit, minmax(9.5rem, 1fr)); gap: 0.5rem; align-items: end }
.fields select { width: 100% }
.skipped { display: block }
.skipped ul { max-height: 5.5rem; margin: 0.25rem 0 0; overflow-y: auto }
footer { display: flex; flex-wrap: wrap; gap: 0.5rem }
.end { margin-inline-start: auto }
