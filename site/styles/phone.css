@media screen and (width < 640px) {
  main { padding-inline: 0.5rem }
  .masthead { padding-inline: 0.75rem }
  .plate { padding-inline: 0.6rem }
  .totals { grid-template-columns: repeat(3, minmax(0, 1fr)); gap: 0.5rem; padding-inline: 0.25rem }
  .money { gap: 0.5rem; padding-inline: 0.25rem }
  .money > div { flex: 0 1 calc((100% - 1rem) / 3) }
  .money .figure { font-size: 0.95rem }
  .money .muted, :is(.totals, .money) dt { font-size: 0.8rem }
  .totals .figure { font-size: 1.25rem }

  /* Each lane's name goes above it, so that the road gets the whole width. */
  .diagram { --names: 0px }
  .diagram > header p { order: 1; flex-basis: 100% }
  .zoom-buttons { margin-left: auto }
  .lane { grid-template-columns: minmax(0, 1fr); row-gap: 2px }
  .lane.axis .lane-name { display: none }
  .lane.survey { --height: 2.6rem; margin-top: 0.3rem }
  .lane.zoom { margin-block: 0 }
  .tick:nth-child(even of .tick) span { visibility: hidden }

  .inspector { grid-template-columns: repeat(2, minmax(0, 1fr)) }
  .inspector dl { grid-column: 1 / -1 }
  .lists [role="tablist"] { flex-wrap: wrap; gap: 0 0.9rem }
}
