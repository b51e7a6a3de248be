.budget {
  display: flex;
  flex-wrap: wrap;
  gap: 1.25rem 1.75rem;
  font-size: 0.9rem;

  section { flex: 1 1 13rem; display: grid; align-content: start; gap: 0.4rem }
  section:first-child { flex-basis: 19rem }
  section > p { margin: -0.2rem 0 0.1rem; font-size: 0.82rem }
}

.money-field { display: flex; justify-content: space-between; align-items: center; font-size: inherit }
.money-field input { flex: none; width: 8.5rem; text-align: right; font-variant-numeric: tabular-nums }

.key-stretches {
  ul { margin: 0; padding: 0; list-style: none; outline: 0 }
  li { display: flex; align-items: center; margin: 0; font-variant-numeric: tabular-nums }
  li > span { flex: 1 }
  > button { justify-self: start }
}
