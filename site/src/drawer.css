form { display: grid; grid-template-columns: minmax(0, 1fr) auto; align-items: end; gap: 0.25rem 0.5rem; max-width: none }
form button { align-self: end }
form small { grid-column: 1 / -1 }

.spares {
  display: grid;
  grid-template-columns: repeat(auto-fill, minmax(6.4rem, 1fr));
  gap: 0.4rem;
  margin: 0;
  padding: 0;
  outline: none;
}

.spare {
  position: relative;
  display: grid;
  grid-template-rows: auto 1.2rem auto;
  justify-items: center;
  gap: 0.1rem;
  margin: 0;
  padding: 0.5rem 0.2rem 0.35rem;
  border-radius: 0.6rem;
  background: var(--tint);
  font-size: 0.8rem;
}

.disc {
  width: 3.1rem;
  border-radius: 50%;
  background: conic-gradient(from 30deg, #f6f7f7, #bfc6c9, #f6f7f7, #bfc6c9, #f6f7f7);
  box-shadow: 0 0 0 1px #8d9699, 0 3px 0 #8d9699;
  color: #1d2325;
  font-size: 0.95rem;
  line-height: 3.1rem;
  text-align: center;
}

.worn .disc { background: #d8b79a; text-decoration: line-through }
.use { margin-top: 0.15rem; color: var(--tone); font-weight: 600; white-space: nowrap }

.spare label { display: flex; grid-row: 3; align-items: center; gap: 0.25rem; font-size: inherit; font-weight: 400 }
.spare input { margin: 0 }
.spare button { position: absolute; top: 0; right: 0; width: 1.5rem; height: 1.5rem; min-height: 0; padding: 0 }
