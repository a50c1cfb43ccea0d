.engine { display: flex; flex-wrap: wrap; align-items: start; gap: 0.25rem 1rem; padding-bottom: 0.25rem }
.name { flex: 1 1 10rem }
.banks { margin-top: 2.1rem; white-space: nowrap }
.turning { flex-basis: 100%; margin-bottom: 0.55rem }

.side { display: grid; grid-template-columns: auto 9.5rem; gap: 0 0.6rem }
.side small { grid-column: 1 / -1; min-height: 1lh }

.range { display: grid; grid-template-columns: 1fr auto 1fr; align-items: center; gap: 0.375rem 0.3rem }
.range span { grid-column: 1 / -1; font-weight: 500 }

@media (width < 40rem) {
  .name { flex-basis: 100%; margin-bottom: 0.6rem }
  .side { flex: 1 0 100%; grid-template-columns: 1fr 1.3fr }
  .banks + .side { margin-top: 0.8rem }
}
