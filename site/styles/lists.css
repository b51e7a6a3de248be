.toolbar {
  display: flex;
  flex-wrap: wrap;
  align-items: center;
  gap: 0.5rem;

  > p { flex: 1 1 20rem; margin: 0; font-size: 0.85rem }
}

.named-tone { display: inline-flex; align-items: center; gap: 0.45rem }
.lists table { font-variant-numeric: tabular-nums }
.lists { --background: var(--card); --row-background: var(--card) }
.lists [role="tabpanel"] { display: grid; grid-template-columns: minmax(0, 1fr); gap: 0.6rem; margin: 0; padding: 0 }
.lists [role="tab"] { font-weight: 600 }
.unknown-note { display: flex; align-items: baseline; gap: 0.45rem; margin: 0; font-size: 0.9rem }
.work-list td :is(.muted, .warning) { overflow-wrap: anywhere }
