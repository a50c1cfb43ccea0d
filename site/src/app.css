.bar {
  position: sticky;
  top: 0;
  z-index: 5;
  display: flex;
  flex-wrap: wrap;
  align-items: center;
  gap: 0.5rem 1.25rem;
  padding: 0.6rem max(1rem, 50% - 38rem);
  border-bottom: 1px solid var(--border);
  background: var(--card);
}

h1 { display: flex; align-items: center; gap: 0.5rem; margin: 0; font-size: 1.4rem }
h1 img { width: 1.9rem }

main {
  display: grid;
  grid-template-columns: minmax(0, 1fr);
  gap: 2rem;
  padding: 1.25rem max(1rem, 50% - 38rem) 4rem;
  counter-reset: part;
}

.part { display: flex; flex-direction: column; gap: 0.75rem; min-width: 0 }
.part > header { display: flex; flex-wrap: wrap; align-items: baseline; gap: 0.1rem 0.9rem }
.part > header p { margin: 0; color: var(--muted-foreground) }
.part h2 { margin: 0; font-size: 1.35rem }

.part h2::before {
  counter-increment: part;
  content: counter(part);
  display: inline-block;
  width: 1.65rem;
  margin-inline-end: 0.5rem;
  border-radius: 50%;
  background: var(--primary);
  color: var(--primary-foreground);
  font-size: 1.05rem;
  line-height: 1.65rem;
  text-align: center;
  vertical-align: 0.1em;
}

/* The swap order has a column to itself, unless the map needs the whole width. */
.plan {
  display: grid;
  grid-template: "map order" auto "shopping order" 1fr / minmax(0, 2fr) minmax(0, 3fr);
  gap: 0.75rem;
}

.plan:has(:global(.long-head)) { grid-template-areas: "map map" "shopping order" }
.plan :global(.map) { grid-area: map }
.plan :global(.shopping) { grid-area: shopping }
.plan :global(.order) { grid-area: order }

@media screen and (width < 60rem) {
  .bar { position: static }
  .plan { display: flex; flex-direction: column }
}

.letterhead { display: none }

@media print {
  .bar { position: static; justify-content: space-between; padding: 0 0 0.4rem; border-color: black }
  main { display: block; padding: 0; overflow-x: clip }
  .letterhead { display: flex; flex-wrap: wrap; align-items: baseline; gap: 0.2rem 1.5rem; margin: 0.8rem 0 }
  .letterhead b { flex: 1; font-size: 1.2rem }
  .turning { flex-basis: 100% }
  .blank::after { content: ""; display: inline-block; width: 7rem; border-bottom: 1px solid }
  .part { gap: 0.5rem; margin-top: 0.8rem }
  .part > header { break-after: avoid }
  .part h2::before, #plan > header { display: none }
  .plan { grid-template-columns: minmax(0, 4fr) minmax(0, 7fr); gap: 0.4rem 1.2rem }
}
