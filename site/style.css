@import "stet/look";

/* The build works out the page's colors from this one. `stet doc PAGE-PARTS.look` has the other settings, and the classes. */
@palette { color: #1f66c9 }

:root {
  --radius: 0.75rem;
  --good: light-dark(#13753f, #5fd68f);
  --waiting: light-dark(#975a00, #f2b94b);
  --bad: light-dark(#b3261e, #ff8f86);
}

.shell nav .badge { background: var(--waiting); color: var(--background) }
.machines { padding-top: 1rem }
.tiles { display: grid; gap: 0.625rem; margin: 0; padding: 0; list-style: none }
.account-link { display: flex; align-items: center; gap: 0.5rem; color: inherit; text-decoration: none }
.emblem { width: 3rem; height: 3rem; color: var(--primary-text) }

/* A card for what somebody ought to deal with. */
.attention {
  border-color: light-dark(#ecc569, #6b5316);
  background: light-dark(#fffaeb, #261f0d);
}

.attention button:not(.ghost, [role=menuitem]) { border: 1px solid var(--border); background: var(--card) }

/* The look cuts these short, but here they hold addresses and notes that have to be read whole. */
.list small { white-space: normal; overflow-wrap: anywhere }

/* These quote names and notes, which may be one long word. */
dialog { overflow-wrap: anywhere }
dialog button.small { max-width: 100%; white-space: normal }

.refusal { width: 100%; max-width: 28rem; margin-inline: auto; padding: 8vh 1rem 2rem }
.sign-in { width: 100%; max-width: 24rem; margin-inline: auto }
.sign-in button { width: 100% }
.signed-out { visibility: hidden }
.sign-in-again { width: 26rem; border: 0; background: none; box-shadow: none }
.sign-in-again[open] { display: grid; gap: 1rem }
.sign-in-again > .row { order: -1 }
.sign-in-again::backdrop { background: var(--background) }
fieldset[name=code] { display: contents }
