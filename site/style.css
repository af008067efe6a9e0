@import "stet/look";

/* The blue of Uruguay's flag. The build works out the other colors from it. */
@palette { color: #1d5fb8; gray: cool }

.sign-in { width: 100%; max-width: 24rem; margin-inline: auto }
.signed-out { visibility: hidden }
.sign-in-again { width: 26rem; border: 0; background: none; box-shadow: none }
.sign-in-again[open] { display: grid; gap: 1rem }
.sign-in-again > .row { order: -1 }
.sign-in-again::backdrop { background: var(--background) }
fieldset[name=code] { display: contents }

/* A cell or an option often has a second, quieter line. */
td small, [role=option] small { display: block; color: var(--muted-foreground) }
.row-buttons { display: flex; justify-content: end }
