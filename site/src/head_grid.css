.head {
  display: flex;
  gap: 0.25rem;
  padding: 0.9rem 1rem 0.9rem 0.4rem;
  border: 2px solid var(--casting-edge);
  border-radius: 2.5rem 1rem 1rem 2.5rem;
  background: var(--casting);
  box-shadow: inset 0 2px 0 #fff5, 0 3px 0 var(--casting-edge);
}

.front {
  align-self: center;
  writing-mode: sideways-lr;
  color: var(--muted-foreground);
  font: 600 0.8rem var(--font-heading);
  letter-spacing: 0.25em;
  text-transform: uppercase;
}

/* A head that's too long for the window goes on in another row. */
.cylinders {
  display: grid;
  flex: 1;
  grid-template-columns: repeat(auto-fit, minmax(min(var(--across) * 5rem + 1.8rem, 100%), 1fr));
  row-gap: 1.5rem;
  min-width: 0;
}

/* A tile with a stand-in is taller, and the cylinders beside it stay level. */
.cylinder { display: grid; grid-row: span 3; grid-template: subgrid / minmax(0, 1fr); row-gap: 0 }

/* The camshaft runs behind the valves. */
.camshaft {
  display: flex;
  justify-content: center;
  gap: 0.2rem;
  padding: 0 min(0.6rem, 4% / var(--across));
  background: var(--steel) center / 100% 1.5rem no-repeat;
}

/* The spark plug carries the cylinder's number, between two of the head's bolts. */
.plug {
  --bolt: radial-gradient(circle, var(--casting-edge) 0.3rem, transparent 0.36rem);
  display: grid;
  place-items: center;
  margin: 0.35rem 0;
  background: var(--bolt) 15% / 1rem 1rem no-repeat, var(--bolt) 85% / 1rem 1rem no-repeat;
}

.plug span {
  width: 2.4rem;
  clip-path: polygon(25% 0, 75% 0, 100% 50%, 75% 100%, 25% 100%, 0 50%);
  background: var(--primary);
  color: var(--primary-foreground);
  font-size: 1.15rem;
  line-height: 2.1rem;
  text-align: center;
}

@media (width < 40rem) {
  .head { padding: 0.7rem 0.4rem; border-radius: 1.2rem }
  .front { display: none }
}
