html, body { background: var(--paper) }

.masthead {
  display: flex;
  flex-wrap: wrap;
  align-items: center;
  gap: 0.5rem 1rem;
  padding: 0.6rem 1.25rem;
  border-bottom: 1px solid var(--border);
  background: var(--card);

  hgroup { flex: 1 1 14rem; min-width: 0; display: grid; gap: 0 }
  .actions { display: flex; flex-wrap: wrap; gap: 0.25rem }
  h1 { margin: 0; font-size: 1.25rem; overflow-wrap: anywhere }

  hgroup p {
    margin: 0;
    color: var(--primary-text);
    font-size: 0.72rem;
    font-weight: 650;
    letter-spacing: 0.07em;
    text-transform: uppercase;
  }
}

main {
  display: grid;
  grid-template-columns: minmax(0, 1fr);
  align-content: start;
  gap: 0.85rem;
  padding: 0.85rem 1.25rem 2rem;
}

/* With room for both, the clauses stay beside the diagram that they change. */
@media screen {
  .beside-clauses { grid-template: auto auto 1fr / 22.5rem minmax(0, 1fr); column-gap: 1rem }

  .beside-clauses > .clauses {
    position: sticky;
    top: 0;
    grid-area: 1 / 1 / 4;
    align-self: start;
    max-height: 100dvh;
    margin: -0.85rem 0 -2rem -1.25rem;
    padding: 0.85rem 0.75rem 5rem 1.25rem;
    overflow-y: auto;
    border-right: 1px solid var(--border);
    scrollbar-width: thin;
  }

  .beside-clauses > .lists { align-self: start }
}

h2 { margin: 0; font-size: 1.05rem }

.plate {
  display: grid;
  grid-template-columns: minmax(0, 1fr);
  gap: 0.6rem;
  padding: 0.8rem 1rem;
  border: 1px solid var(--border);
  border-radius: 10px;
  background: var(--card);
}

.totals, .money {
  display: grid;
  grid-template-columns: repeat(auto-fit, minmax(7rem, 1fr));
  gap: 0.75rem;
  margin: 0;

  dt { display: flex; align-items: center; gap: 0.4rem; font-size: 0.85rem; font-weight: 500; white-space: nowrap }
  dd { margin: 0; font-size: 0.85rem }
  .figure { font-size: 1.5rem; font-weight: 650; line-height: 1.25; font-variant-numeric: tabular-nums }
}

/* These line up under the five above, unless a large sum needs more room. */
.money {
  display: flex;
  flex-wrap: wrap;
  margin-top: 0.6rem;

  > div { flex: 1 1 7rem }
  .figure { font-size: 1.15rem; white-space: nowrap }
}
