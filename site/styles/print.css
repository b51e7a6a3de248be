@page { size: landscape; margin: 12mm }

/* A printout is the totals, the diagram and the list that's open, to hand to a crew. */
@media print {
  html, body { background: none }
  main { display: block; padding: 0.75rem 0 0 }
  .masthead { padding-inline: 0 }
  .plate { display: block; margin-top: 1rem; padding: 0; border: 0 }
  .lists .toolbar { margin-top: 0.5rem }
  .diagram { display: grid; break-inside: avoid }
  .block, .block i, .swatch { print-color-adjust: exact }

  .actions, main > .clauses, .diagram > header p, .zoom-buttons, .lane.zoom, .over-lanes, .inspector,
  .toolbar button, [role="tab"][aria-selected="false"] {
    display: none !important;
  }
}
