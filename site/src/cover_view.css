.cover { display: grid; gap: 0.625rem; align-content: start; margin: 0; padding: 0.875rem 1rem }
.cover.short { border-color: var(--destructive) }
.cover.anyway { border-color: var(--warning) }
.cover header { display: flex; align-items: center; justify-content: space-between; gap: 0.5rem }
.cover h3 { margin: 0; font-size: 1em }

.arrangement { display: grid; gap: 0; margin: 0 }
.arrangement div {
  display: flex;
  align-items: baseline;
  justify-content: space-between;
  gap: 0.75rem;
  padding-block: 0.3rem;
}
.arrangement div + div { border-top: 1px solid var(--border) }
.arrangement dt { color: var(--muted-foreground); font-weight: 400; overflow-wrap: anywhere }
.arrangement dd { margin: 0; font-weight: 500; text-align: end; overflow-wrap: anywhere }

.gap {
  display: grid;
  gap: 0.25rem;
  padding: 0.625rem 0.75rem;
  border-radius: 0.5rem;
  background: var(--destructive-soft);
}
.anyway .gap { background: var(--warning-soft) }
.gap p { margin: 0; font-weight: 600; text-wrap: wrap }
.gap small { color: var(--muted-foreground) }
