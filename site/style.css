@import "stet/look";

@palette { color: #28588f }

:root { --radius: 0.625rem }

.doorway { max-width: 28rem; padding-top: 10vh }
.welcome { text-align: center }
.welcome svg { width: 2.75rem; height: 2.75rem; margin-inline: auto; color: var(--primary-text) }
.signed-out { visibility: hidden }
.sign-in-again { width: 26rem; border: 0; background: none; box-shadow: none }
.sign-in-again[open] { display: grid; gap: 1rem }
.sign-in-again > .row { order: -1 }
.sign-in-again::backdrop { background: var(--background) }

/* A name beside its avatar, with a line of detail under it. */
.person { display: flex; align-items: center; gap: 0.625rem; min-width: 0 }
.person strong { font-weight: 550 }
.person small { display: block; color: var(--muted-foreground); font-weight: 400 }

.tiles {
  display: grid;
  grid-template-columns: repeat(auto-fill, minmax(13rem, 1fr));
  gap: 0.75rem;
  padding: 0;
  list-style: none;
}

.ticks { max-height: 75vh }

/* Two fields side by side. */
.pair { display: grid; grid-template-columns: repeat(auto-fit, minmax(9rem, 1fr)); gap: 0.75rem }
