html, body { background: var(--paper) }

.masthead {
  display: flex;
  flex-wrap: wrap;
  align-items: center;
  gap: 0.5rem 1rem;
  padding: 0.6rem 1.25rem;
  border-bottom: 1px solid var(--border);
  background: var(--card);

  hgroup { flex: 1 1 14rem; min-width: 0; display: grid; gap: 0 }
  h1 { margin: 0; font-size: 1.25rem; overflow-wrap: anywhere }

  hgroup p {
    margin: 0;
    color: var(--primary-text);
    font-size: 0.72rem;
    font-weight: 650;
    letter-spacing: 0.07em;
    text-transform: uppercase;
  }
}

main { display: grid; grid-template-columns: minmax(0, 1fr); align-content: start; gap: 1rem; padding: 1rem 1.25rem 3rem }
h2 { margin: 0; font-size: 1.05rem }

.plate {
  display: grid;
  grid-template-columns: minmax(0, 1fr);
  gap: 0.6rem;
  padding: 0.8rem 1rem;
  border: 1px solid var(--border);
  border-radius: 10px;
  background: var(--card);
}

.totals {
  display: grid;
  grid-template-columns: repeat(auto-fit, minmax(7rem, 1fr));
  gap: 0.75rem;
  margin: 0;

  dt { display: flex; align-items: center; gap: 0.4rem; font-size: 0.85rem; font-weight: 500; white-space: nowrap }
  dd { margin: 0; font-size: 0.85rem }
  .figure { font-size: 1.5rem; font-weight: 650; line-height: 1.25; font-variant-numeric: tabular-nums }
}
