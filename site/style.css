@import "stet/look";

/* The blue of Uruguay's flag. The build works out the other colors from it. */
@palette { color: #1d5fb8; gray: cool }

.sign-in { width: 100%; max-width: 24rem; margin-inline: auto }
.signed-out { visibility: hidden }
.sign-in-again { width: 26rem; border: 0; background: none; box-shadow: none }
.sign-in-again[open] { display: grid; gap: 1rem }
.sign-in-again > .row { order: -1 }
.sign-in-again::backdrop { background: var(--background) }
fieldset[name=code] { display: contents }

/* A cell or an option often has a second, quieter line. */
td small, [role=option] small { display: block; color: var(--muted-foreground) }
.row-buttons { display: flex; justify-content: end }

:root {
  --good: light-dark(#1a7a4c, #5fd39a);
  --bad: light-dark(#c62f32, #ff8b87);
  --caution: light-dark(#9a5b00, #f2b84b);
}

/* A part's state has the same color in drawings, forms and lists. */
.working, .replaced { --state-color: var(--good) }
.faulty, .missing { --state-color: var(--bad) }
.unwiped { --state-color: var(--caution) }
.promised, .given { --state-color: var(--primary-text) }

.serial { font-family: ui-monospace, "DejaVu Sans Mono", monospace; font-weight: 600; overflow-wrap: anywhere }
a.serial { color: inherit; text-decoration: none }
a.serial:hover { text-decoration: underline }
.part-name { display: inline-flex; align-items: center; gap: .5rem; font-weight: 500 }
.portrait { display: grid; place-items: center; padding: 2rem; border-radius: var(--radius); background: var(--muted) }

.laptop { display: flex; align-items: center; gap: .9rem }
.laptop .row { --gap: .1rem .5rem }
.laptop small, .moves small, .moves svg { color: var(--muted-foreground) }
.moves { display: grid; gap: .3rem; margin: 0; padding: 0; list-style: none }
.moves li { display: flex; flex-wrap: wrap; align-items: center; column-gap: .5rem }
.note { white-space: pre-wrap; overflow-wrap: anywhere }
.form-width { max-width: 40rem }
.columns.fields { --column-width: 9rem; --gap: 1rem }
.labeled { display: grid; gap: .35rem }
