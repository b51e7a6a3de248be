.clauses {
  display: grid;
  grid-template-columns: repeat(auto-fit, minmax(min(100%, 20rem), 1fr));
  align-content: start;
  gap: 1.1rem;

  section, .column { display: grid; grid-template-columns: minmax(0, 1fr); align-content: start; gap: 0.35rem }
  .column { gap: inherit }
  section > p { margin: -0.25rem 0 0.1rem; font-size: 0.82rem }
  section > button { justify-self: start; color: var(--primary-text) }
  ul { display: grid; grid-template-columns: minmax(0, 1fr); gap: 0.4rem; margin: 0; padding: 0; list-style: none; outline: 0 }
}

.clause, .folding {
  display: grid;
  grid-template-columns: minmax(0, 1fr);
  gap: 0.2rem;
  margin: 0;
  padding: 0.35rem 0.3rem 0.4rem 0.5rem;
  border: 1px solid var(--border);
  border-radius: 8px;
  background: var(--card);
  font-size: 0.85rem;

  &:hover, &:focus-within { border-color: var(--foreground) }
  &.off { border-style: dashed; background: none; color: var(--muted-foreground) }
  &.off .clause-number { background: var(--muted); color: inherit }
  .line { display: flex; align-items: center; gap: 0.25rem }
  &.clause .line.length { padding-left: 1.85rem }
  .line > button { flex: none; color: var(--muted-foreground) }

  select, .amount {
    width: auto;
    min-width: 0;
    height: 1.75rem;
    min-height: 0;
    padding: 0 0.3rem;
    font-size: inherit;
  }

  /* The look's arrow needs more room than a clause has. */
  select {
    padding-right: 0.95rem;
    background-image: conic-gradient(from -39deg at 50% 100%, currentColor 78deg, transparent 0);
    background-position: right 0.3rem center;
    background-size: 8px 5px;
  }

  select.measure { flex: 1 }
  select.treatment { margin-right: auto; border-color: transparent; background-color: transparent; box-shadow: none; font-size: 0.95rem; font-weight: 650 }
  select.treatment:hover { border-color: var(--input) }
  .amount { flex: none; width: 2.6rem; text-align: right }
  .length .amount { width: 3.8rem }
  p { margin: 0; color: var(--muted-foreground); font-size: 0.78rem; line-height: 1.3 }
  .effect { margin-left: 1.85rem }
  .joiner { flex: none; width: 1.6rem; text-align: center }
  .unit { flex: none; width: 1.45rem }
}

.clause-number {
  flex: none;
  width: 1.6rem;
  border-radius: 5px;
  background: var(--tone);
  color: var(--on-tone);
  font-weight: 650;
  line-height: 1.5rem;
  text-align: center;
}
