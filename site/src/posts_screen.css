.post {
  display: flex;
  align-items: start;
  justify-content: space-between;
  margin: 0;
  padding: 0.875rem 0.5rem 0.875rem 1rem;
}
.post > div { display: grid; gap: 0.125rem; overflow-wrap: anywhere }
