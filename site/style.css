@import "stet/look";

/* A municipal navy on warm paper, which leaves the color to the murals. */
@palette { color: #1d4477; gray: warm }

:root { --radius: 6px; --font-heading: Charter, "Bitstream Charter", Georgia, serif }

.account { display: flex; align-items: center; gap: .5rem; color: inherit; text-decoration: none }

.sign-in { width: 100%; max-width: 24rem; margin-inline: auto }
.signed-out { visibility: hidden }
.sign-in-again { width: 26rem; border: 0; background: none; box-shadow: none }
.sign-in-again[open] { display: grid; gap: 1rem }
.sign-in-again > .row { order: -1 }
.sign-in-again::backdrop { background: var(--background) }
fieldset[name=code] { display: contents }

.picture { display: block; width: 100% }

.wall-cards { display: grid; grid-template-columns: repeat(auto-fill, minmax(min(24rem, 100%), 1fr)); gap: 1.25rem; padding: 0; list-style: none }
.wall-cards > li { display: grid; margin: 0 }
.wall-card { overflow: hidden; border: 1px solid var(--border); border-radius: var(--radius); background: var(--card); color: inherit; text-decoration: none }
.wall-card:hover { border-color: var(--primary); box-shadow: 0 0 0 1px var(--primary) }
.wall-card > .picture { height: 13rem; padding: 1rem; background: var(--muted) }
.wall-card > div { display: grid; gap: .25rem; padding: 1rem }
.wall-card .row { --gap: .375rem; margin-top: .375rem }
