/* A tile's height never changes, so that nothing moves under the pointer when the plan does. */
.valve {
  container-type: inline-size;
  display: grid;
  flex: 1 1 0;
  grid-template-columns: minmax(0, 1fr);
  align-content: start;
  gap: 0.15rem;
  min-width: 0;
  max-width: 11rem;
  padding: 0.45rem calc(0.6rem / var(--across));
  border-radius: 0.7rem;
  background: var(--card);
  box-shadow: 0 0 0 1px var(--casting-edge), 0 2px 4px #0002;
  font-size: 0.8rem;
}

.valve > * { margin: 0 }
h4 { font-size: 0.95rem; white-space: nowrap }

label { display: flex; align-items: center; gap: 0.25rem }
label span { flex: 0 0 2.3rem; color: var(--muted-foreground); font-size: 0.8rem; font-weight: 400 }
label :global(input.length) { height: 1.9rem; min-height: 0; padding: 0 0.4rem; font-size: 1rem }
label :global(input.length:read-only) { background: var(--muted); color: var(--muted-foreground) }

.mark { flex-direction: row-reverse; min-height: 1.5rem }
.mark input { margin: 0 }
.mark span { flex: none }
.mark:has(:checked) span { color: var(--destructive) }
.mark.alone:has(:checked) span { color: var(--foreground) }

.stand-in { display: flex; align-items: center; height: 2.1rem; border-radius: 0.4rem; line-height: 1.15 }
.stand-in:has(b) { background: var(--tint); color: var(--tone) }
.stand-in b { flex: 1; min-width: 0; text-align: center }
.stand-in button { flex: none; width: 1.5rem; height: 1.5rem; min-height: 0; padding: 0 }
.locked { color: var(--muted-foreground); font-size: 0.72rem; line-height: 1.25; overflow-wrap: anywhere }

.finding { display: flex; align-items: center; justify-content: space-between; gap: 0.3rem; height: 1.4rem }
.verdict { margin: 0; color: var(--verdict); font-weight: 600; white-space: nowrap }

.gauge { flex: 0 1 5rem; min-width: 0 }
.track { stroke: var(--casting); stroke-width: 3; stroke-linecap: round }
.band { fill: var(--success-mark); opacity: 0.3 }
.measured { fill: var(--verdict) }
.planned { fill: var(--card); stroke: var(--success); stroke-width: 2 }

.advice {
  display: grid;
  place-content: center;
  height: 2.4rem;
  border-radius: 0.4rem;
  background: var(--tint, var(--muted));
  color: var(--tone, var(--muted-foreground));
  line-height: 1.15;
  text-align: center;
}

.advice b { font-size: 1rem }

/* With smaller print, a six with 24 valves still fits in one row. */
@container (width < 6.8rem) {
  h4 { font-size: 0.82rem }
  label span { flex-basis: 1.7rem; font-size: 0.68rem }
  label :global(input.length) { padding: 0 0.25rem; font-size: 0.9rem }
  .verdict, .advice { font-size: 0.7rem }
  .stand-in, .locked { font-size: 0.6rem }
  .advice b { font-size: 0.8rem }
  .gauge { display: none }
  .finding { justify-content: end }
}
