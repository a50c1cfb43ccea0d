.welcome {
  display: flex;
  flex-wrap: wrap;
  align-items: center;
  gap: 0.5rem 1rem;
  margin-bottom: -0.6rem;
  padding: 0.6rem 0.7rem 0.6rem 1rem;
  border-radius: 0.8rem;
  background: #17565e;
  color: #e4f1f2;
}

.welcome p { flex: 1 1 18rem; margin: 0 }
.welcome b { color: #fff; font-size: 1rem }
.welcome button { border: 0; background: #eec06a; color: #2b1d00; font-weight: 600 }
.welcome button:hover { background: #f6d493 }
