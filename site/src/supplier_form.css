.series { display: grid; grid-template-columns: repeat(3, minmax(0, 1fr)); align-items: end; gap: 0.6rem }
.sizes { display: grid; grid-template-columns: repeat(auto-fill, minmax(3.4rem, 1fr)); gap: 0.35rem }

.size {
  padding: 0.35rem 0;
  border: 1px solid transparent;
  border-radius: 1rem;
  background: var(--tint);
  color: var(--foreground);
  text-align: center;
}

.size:hover { border-color: var(--input) }
.size[data-source="shop"] { border-color: var(--tone); color: var(--tone); font-weight: 600 }

.size[aria-pressed="true"] {
  border: 1px dashed var(--input);
  background: none;
  color: var(--muted-foreground);
  text-decoration: line-through var(--destructive) 2px;
}
