dialog { width: 34rem }
dialog h2 { font-size: 1.2rem }
dialog footer { flex-wrap: wrap }
.fields { display: grid; grid-template-columns: repeat(2, minmax(0, 1fr)); align-items: start; gap: 0.8rem }
dialog .alert ul { margin: 0.25rem 0 0; padding-left: 1.1rem; overflow-wrap: anywhere }

textarea.pasted { min-height: 9rem; max-height: 40dvh; font: 0.82rem / 1.5 ui-monospace, monospace; white-space: pre }
textarea.landmarks { min-height: 4rem; max-height: 8.5rem }
