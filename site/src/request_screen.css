.reason, q { white-space: pre-wrap; overflow-wrap: anywhere }
q {
  margin-block: 0.25rem;
  padding: 0.5rem 0.75rem;
  border-radius: 0.5rem;
  background: var(--warning-soft);
}

.history {
  display: grid;
  gap: 0.875rem;
  padding: 1rem 0;
  border-block: 1px solid var(--border);
  list-style: none;
}
.history li {
  display: grid;
  margin: 0;
  padding-inline-start: 0.75rem;
  border-inline-start: 2px solid var(--border);
}
.history li:last-child { border-color: var(--primary) }
.history strong { font-weight: 550 }
