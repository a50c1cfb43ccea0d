.totals { display: flex; flex-wrap: wrap; gap: 0.3rem; text-decoration: none }

.totals span {
  padding: 0.15rem 0.6rem;
  border-radius: 1rem;
  background: var(--tint);
  color: var(--tone);
  font-weight: 600;
  white-space: nowrap;
}

@media (width < 30rem) {
  .totals span { padding-inline: 0.45rem; font-size: 0.78rem }
}
