.marks { display: flex; gap: .25rem }
.mark { position: relative; display: grid; place-items: center; width: 1.6rem; height: 1.6rem; border: 1px solid transparent; border-radius: .35rem; color: var(--state-color) }
.mark.faulty { color: var(--card); background: var(--state-color) }
.mark:is(.missing, .given) { border: 1px dashed }
.mark:is(.unwiped, .promised, .replaced) { border-color: currentColor; background: color-mix(in srgb, currentColor 12%, transparent) }
