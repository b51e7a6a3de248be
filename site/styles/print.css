@page { size: landscape; margin: 12mm }

/* A printout is the totals, the diagram and the list that's open, to hand to a crew. */
@media print {
  html, body { background: none }
  main { display: block; padding: 0.75rem 0 0 }
  .masthead { padding-inline: 0 }
  .plate { display: block; margin-top: 1rem; padding: 0; border: 0 }
  .lists .toolbar { margin-top: 0.5rem }
  .work-list :is(th, td) { padding-inline: 6px; font-size: 0.85rem }
  .legend { margin-top: 0.3rem }
  .diagram > header, .legend { break-after: avoid }
  .diagram:has(.printed-strip) > .lanes { display: none }
  .block, .block i, .swatch { print-color-adjust: exact }

  /* A table reaches this far past its box on each side, which would be off the sheet. */
  .lists { padding-inline: 10px }

  .actions, main > .clauses, .diagram > header p, .zoom-buttons, .lane.zoom, .over-lanes, .inspector,
  .toolbar button, [role="tab"][aria-selected="false"] {
    display: none !important;
  }
}

@media screen { .price-basis, .printed-strip { display: none } }
.price-basis { margin: 0.5rem 0 0; font-size: 0.85rem }

/* Two strips fit on a sheet of A4 or Letter. */
.printed-strip {
  margin: 0;
  padding: 0.4rem 0.4rem 0 0;
  break-inside: avoid;

  figcaption { position: absolute; margin: 0; color: inherit; font-size: 0.82rem; font-weight: 650 }
  .lane.survey { --height: 2.5rem }
  .lane.needs { margin-top: 0.2rem }
  .lane.jobs { margin-bottom: 1.6rem }

  @container (width < 36px) { .block.mark b { font-size: 0.68rem; line-height: 1; writing-mode: vertical-rl } }

  /* Paper can't be zoomed, so a name that has no room in its job hangs below it. */
  @container (width < 12px) {
    .block.mark b {
      display: block;
      position: absolute;
      top: calc(100% + 2px);
      left: 50%;
      color: var(--foreground);
      font-size: 0.62rem;
      translate: -50%;
    }
  }
}
