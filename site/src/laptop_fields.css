.health { display: flex; max-width: 24rem; flex-wrap: wrap; align-items: center; justify-content: space-between; gap: .5rem; padding-block: .3rem }

/* Each radio button is invisible and covers its label, which is drawn as a button. */
.choices { display: flex; gap: .25rem }
.choices input { position: absolute; inset: 0; width: 100%; height: 100%; margin: 0; opacity: 0; cursor: pointer }
.choices label { position: relative; display: block; padding: .45rem .75rem; border: 1px solid var(--border); border-radius: var(--radius); color: var(--muted-foreground) }
.choices label:has(:checked) { border-color: var(--state-color); color: var(--state-color); background: color-mix(in srgb, var(--state-color) 10%, var(--card)); box-shadow: inset 0 0 0 1px var(--state-color) }
.choices label:has(:focus-visible) { outline: 2px solid var(--ring); outline-offset: 2px }
