.order { container-type: inline-size }
.run { margin-top: 0.6rem; break-inside: avoid }
.run h4 { margin: 0 0 0.15rem; color: var(--muted-foreground); font: 500 0.8rem var(--font-sans) }
ol, li { margin: 0; padding: 0; list-style: none }

.step {
  display: grid;
  grid-template-columns: auto 7.2rem 1fr 1fr;
  align-items: center;
  gap: 0.2rem 0.5rem;
  padding: 0.2rem 0;
  font-weight: 400;
  cursor: pointer;
}

.step > * { grid-area: auto }
.step input { width: 1.2rem; height: 1.2rem; margin: 0 }
.step:has(:checked) > :not(input) { opacity: 0.55 }
.step:has(:checked) .where { text-decoration: line-through }

.half { padding: 0.3rem 0.6rem; border-radius: 0.4rem; background: var(--tint) }
.half b { color: var(--foreground); font-size: 1rem }
.half i { color: var(--tone); font-size: 0.7rem; font-style: normal; font-weight: 700; text-transform: uppercase }

@container (width < 32rem) {
  .step { grid-template-columns: auto 6.5rem 1fr; padding: 0.3rem 0 }
  .step > .half { grid-column: 3 }
}

@media print {
  .run { margin-top: 0.35rem }
  .step { padding: 0.1rem 0 }
  .half { padding: 0.1rem 0.4rem; font-size: 0.85rem }
}
