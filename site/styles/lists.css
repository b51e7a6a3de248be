.toolbar {
  display: flex;
  flex-wrap: wrap;
  align-items: center;
  gap: 0.5rem;

  > p { flex: 1 1 20rem; margin: 0; font-size: 0.85rem }
}

.named-tone { display: inline-flex; align-items: center; gap: 0.45rem }
.lists table { font-variant-numeric: tabular-nums }
.lists { --background: var(--card); --row-background: var(--card) }
.lists [role="tabpanel"] { display: grid; grid-template-columns: minmax(0, 1fr); gap: 0.6rem; margin: 0; padding: 0 }
.lists [role="tab"] { font-weight: 600 }
.unknown-note { display: flex; align-items: baseline; gap: 0.45rem; margin: 0; font-size: 0.9rem }
.work-list td :is(.muted, .warning) { overflow-wrap: anywhere }

/* Eleven columns have to fit beside the clauses, and a large cost mustn't be cut short. So each takes
   the room that it needs, and the notes get the rest. */
.work-list table { table-layout: auto; min-width: 0 !important }
.work-list :is(col, th) { width: auto !important }
.work-list .wrap { min-width: 5rem }
.work-list .wrap:last-child { min-width: 0 }
.work-list .named-tone { white-space: normal }

/* A narrower list is drawn as cards. */
@container (width >= 48rem) {
  .work-list :is(th, td) { font-size: 0.85rem }
  .work-list :is(th, td):not(:first-child) { padding-left: 4px }
  .work-list :is(th, td):not(:last-child) { padding-right: 4px }
}
