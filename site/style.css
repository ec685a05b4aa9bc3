@import "stet/look";

@palette { color: #28588f }

:root { --radius: 0.625rem }

main.flow > section { border-top: 1px solid var(--border); padding-top: 1.25rem }
.alert, form.card { max-width: none }
nav .badge { background: var(--primary); color: var(--primary-foreground); border-radius: 1rem }

/* A manager's links leave no room for names in a tablet's top bar. */
@media (40rem <= width < 66rem) {
  .shell > header :is(.brand span, .wide-only) { display: none }
}

.doorway { max-width: 28rem; padding-top: 10vh }
.welcome { text-align: center }
.welcome svg {
  width: 2.75rem;
  height: 2.75rem;
  margin: 0.5rem auto 0.75rem;
  color: var(--primary-text);
}
.signed-out { visibility: hidden }
.sign-in-again { width: 26rem; border: 0; background: none; box-shadow: none }
.sign-in-again[open] { display: grid; gap: 1rem }
.sign-in-again > .row { order: -1 }
.sign-in-again::backdrop { background: var(--background) }

/* A name beside its avatar, with a line of detail under it. */
.person { display: flex; align-items: center; gap: 0.625rem; min-width: 0 }
.person strong { font-weight: 550 }
.person small { display: block; color: var(--muted-foreground); font-weight: 400 }

.tiles {
  display: grid;
  grid-template-columns: repeat(auto-fill, minmax(13rem, 1fr));
  gap: 0.75rem;
  padding: 0;
  list-style: none;
}

.ticks { max-height: 75vh }
.ticks .person { white-space: normal }

/* Two fields side by side. */
.pair { display: grid; grid-template-columns: repeat(auto-fit, minmax(9rem, 1fr)); gap: 0.75rem }

/* A narrow column and then a wide one, which stack on a phone. */
.beside {
  display: grid;
  gap: 1.5rem 2rem;
  align-items: start;
  grid-template-columns: minmax(0, 1fr);
}
@media (width >= 56rem) {
  .beside { grid-template-columns: 23rem minmax(0, 1fr) }
}

.private { display: flex; align-items: center; gap: 0.375rem; color: var(--muted-foreground) }

/* A list of cards, each of which is covered by its link. */
.requests {
  display: grid;
  grid-template-columns: minmax(0, 1fr);
  gap: 0.5rem;
  padding: 0;
  list-style: none;
}
.request {
  position: relative;
  display: flex;
  align-items: center;
  gap: 0.75rem;
  margin: 0;
  padding: 0.875rem 1rem;
}
.request:hover { border-color: var(--ring) }
.request > div { flex: 1; min-width: 0 }
.request p { margin: 0 }
.request a { color: inherit; font-weight: 550; text-decoration: none }
.request a::after { content: ""; position: absolute; inset: 0 }
.request small.muted {
  display: block;
  overflow: hidden;
  text-overflow: ellipsis;
  white-space: nowrap;
}

/* The reason for a request or an absence, and the steps that it has taken. */
.reason { white-space: pre-wrap; overflow-wrap: anywhere }
.history {
  display: grid;
  gap: 0.875rem;
  padding: 1rem 0;
  border-block: 1px solid var(--border);
  list-style: none;
}
.history li {
  display: grid;
  margin: 0;
  padding-inline-start: 0.75rem;
  border-inline-start: 2px solid var(--border);
}
.history li:last-child { border-color: var(--primary) }
.history strong { font-weight: 550 }
