@import "stet/look";

/* The petrol blue of an old tool cabinet, on warm paper. */
@palette { color: #17565e; gray: warm }

:root {
  --radius: 8px;
  --font-heading: Bahnschrift, "DIN Alternate", var(--font-sans);
  --paper: light-dark(#f5f2ea, #0e0d0b);
  --casting: light-dark(#d5d9da, #2f3538);
  --casting-edge: light-dark(#a9b0b3, #495155);
  --steel: linear-gradient(light-dark(#fdfdfd, #737c80), light-dark(#b6bdc0, #3f4649));
  --blue: light-dark(#175c92, #8cc4f2);
  --blue-tint: light-dark(#e0eefa, #1b3448);
  --green: light-dark(#1d6b3e, #86d6a4);
  --green-tint: light-dark(#dff3e5, #1b3927);
  --amber: light-dark(#855400, #f2c26b);
  --amber-tint: light-dark(#fcedc9, #40310f);
  --violet: light-dark(#6b3fa0, #c9aef0);
  --violet-tint: light-dark(#eee5fa, #33264a);
}

/* A shim's source has the same color wherever it's shown. */
[data-source] { --tone: var(--muted-foreground); --tint: var(--secondary) }
[data-source="valve"] { --tone: var(--blue); --tint: var(--blue-tint) }
[data-source="spares"] { --tone: var(--green); --tint: var(--green-tint) }
[data-source="shop"] { --tone: var(--amber); --tint: var(--amber-tint) }
[data-source="stand-in"] { --tone: var(--violet); --tint: var(--violet-tint) }
[data-source="none"] { --tone: var(--destructive); --tint: var(--destructive-soft) }

/* A note's color says how grave it is. */
[data-gravity="danger"] { --tone: var(--destructive); --tint: var(--destructive-soft) }
[data-gravity="warning"] { --tone: var(--amber); --tint: var(--amber-tint) }
[data-gravity="hint"] { --tone: var(--blue); --tint: var(--blue-tint) }
[data-gravity="all_well"] { --tone: var(--green); --tint: var(--green-tint) }
[data-gravity="plain"] { --tone: var(--muted-foreground); --tint: var(--secondary) }

[data-verdict] { --verdict: var(--destructive) }
[data-verdict="in_range"] { --verdict: var(--success) }
[data-verdict="no_range"] { --verdict: var(--muted-foreground) }

html { scroll-padding-top: 6.5rem }
html, body { background: var(--paper) }
body { font-variant-numeric: tabular-nums }

h2, h3, h4 { font-family: var(--font-heading) }
input.length { width: 100%; min-width: 0; text-align: end }

.panel {
  padding: 0.8rem 1rem;
  border: 1px solid var(--border);
  border-radius: 0.8rem;
  background: var(--card);
}

.problem { color: var(--destructive) }

.pair { display: grid; grid-template-columns: repeat(auto-fit, minmax(min(24rem, 100%), 1fr)); gap: 1.5rem }
.pair .panel { flex: 1; align-content: start }

.note {
  margin: 0;
  padding: 0.6rem 0.9rem;
  border-inline-start: 4px solid var(--tone);
  border-radius: 0.4rem;
  background: var(--tint);
}

.note b { color: var(--tone) }

.panel > header { display: flex; align-items: center; gap: 0.5rem; min-height: 2rem }
.panel h3 { flex: 1; margin: 0; font-size: 1.1rem }
.panel td.wrap { min-width: 0 }
td.strong { font-weight: 700 }
.panel tr { --row-background: var(--card) }
.panel th { background: var(--card) }

@page { margin: 11mm 12mm }

@media print {
  html { font-size: 13px }
  :root { --paper: white; --font-size: 0.95rem }
  .screen-only { display: none !important }
  .panel { padding: 0; border: 0 }
  .note { padding: 0.3rem 0.6rem; border: 1px solid var(--tone); break-inside: avoid }
  .panel td, .panel th { height: auto; padding-block: 0.15rem }
  .panel td:not(.wrap) { white-space: nowrap }
}
