.month { display: grid; grid-template-columns: repeat(5, minmax(0, 1fr)); gap: 0.375rem }
.weekday { padding-inline: 0.5rem; color: var(--muted-foreground); font-size: 0.85em }

.day {
  display: flex;
  flex-direction: column;
  align-items: stretch;
  justify-content: start;
  gap: 0.125rem;
  height: auto;
  min-height: 6rem;
  padding: 0.375rem;
  border: 1px solid var(--border);
  border-radius: var(--radius);
  background: var(--card);
  text-align: start;
}
.day:hover { border-color: var(--ring) }
.day.quiet {
  background: var(--secondary);
  border-color: transparent;
  color: var(--muted-foreground);
}
.day.short { background: var(--destructive-soft); border-color: var(--destructive) }
.day[aria-pressed=true] { border-color: var(--ring); box-shadow: 0 0 0 1px var(--ring) }
.day small {
  padding-inline: 0.375rem;
  overflow: hidden;
  color: var(--muted-foreground);
  text-overflow: ellipsis;
}

.top {
  display: flex;
  align-items: center;
  padding-inline-end: 0.125rem;
}
.date {
  width: 1.625rem;
  margin-inline-end: auto;
  border-radius: 1rem;
  font-weight: 600;
  line-height: 1.625rem;
  text-align: center;
}
[aria-current=date] .date { background: var(--primary); color: var(--primary-foreground) }

.name {
  padding-inline: 0.375rem;
  border: 1px solid transparent;
  border-radius: 0.3rem;
  background: color-mix(in oklab, var(--ring) 16%, var(--card));
  color: var(--primary-text);
  font-size: 0.8rem;
  font-weight: 500;
  overflow-wrap: anywhere;
  white-space: normal;
}
.name.waiting { border: 1px dashed var(--input); background: none; color: var(--muted-foreground) }

.key {
  display: flex;
  flex-wrap: wrap;
  gap: 0.375rem 1rem;
  margin-top: 0.75rem;
  color: var(--muted-foreground);
  font-size: 0.8rem;
}
.key span { display: inline-flex; align-items: center; gap: 0.25rem }

@media (width < 40rem) {
  .month { gap: 0.25rem }
  .day { min-height: 3.25rem; padding: 0.1875rem }
  .day :is(.name, small) { padding-inline: 0.125rem; font-size: 0.675rem }
}
