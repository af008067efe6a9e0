.shortages { display: grid; grid-template-columns: repeat(auto-fill, minmax(min(24rem, 100%), 1fr)); gap: 1rem }
.card { align-content: start }
.serials { --gap: .25rem 1rem; color: var(--muted-foreground) }
.card p { margin: 0 0 .25rem }
.to-wipe { padding-top: .75rem; border-top: 1px solid var(--border) }
.record { justify-self: start; align-self: start }
