.months { flex: 1; --gap: 0.25rem }
.months h1 { margin-inline: 0.5rem }

.calendar { display: grid; grid-template-columns: minmax(0, 1fr); gap: 1.25rem; align-items: start }

@media (width >= 56rem) {
  .calendar { grid-template-columns: minmax(0, 1fr) 19rem }
}
