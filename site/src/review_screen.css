.queued {
  display: grid;
  grid-template-columns: minmax(0, 1fr);
  gap: 0.375rem 1.5rem;
  align-items: center;
}
.verdict { display: grid; gap: 0.125rem }
.verdict .status { white-space: normal }

@media (width >= 48rem) {
  .queued { grid-template-columns: minmax(0, 3fr) minmax(0, 2fr) }
}
