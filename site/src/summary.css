.totals { display: flex; flex-wrap: wrap; gap: 0.3rem; text-decoration: none }

.totals span {
  padding: 0.15rem 0.6rem;
  border-radius: 1rem;
  background: var(--tint, var(--secondary));
  color: var(--tone, var(--muted-foreground));
  font-weight: 600;
  white-space: nowrap;
}

/* The bar's height doesn't depend on the totals, so that nothing moves under the pointer. */
@media screen and (width < 78rem) {
  .totals { flex-basis: 100%; order: 1 }
}

@media screen and (width < 44rem) {
  .totals { align-content: start; min-height: calc(2lh + 0.9rem) }
}

@media (width < 30rem) {
  .totals { font-size: 0.78rem }
  .totals span { padding-inline: 0.45rem }
}
