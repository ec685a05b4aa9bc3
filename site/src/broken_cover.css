.broken {
  display: flex;
  align-items: center;
  justify-content: center;
  gap: 0.5rem;
  margin: 0;
  padding: 0.5rem 1rem;
  background: var(--destructive-soft);
  color: var(--destructive);
}
.broken a { color: inherit; font-weight: 600; text-decoration: underline }
