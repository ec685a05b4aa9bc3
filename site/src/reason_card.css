q {
  margin-block: 0.25rem;
  padding: 0.5rem 0.75rem;
  border-radius: 0.5rem;
  background: var(--warning-soft);
  white-space: pre-wrap;
  overflow-wrap: anywhere;
}
