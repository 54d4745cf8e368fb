.picker {
  max-width: 30rem;
  margin: 3rem auto;
  padding: 1.5rem;
  border: 1px solid var(--border);
}
