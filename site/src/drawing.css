.drawing { flex: none; max-width: 100%; height: auto; stroke-linecap: round; stroke-linejoin: round }
.case { fill: var(--card); stroke: var(--muted-foreground); stroke-width: 1.5 }
.dead .case { fill: color-mix(in srgb, var(--bad) 12%, var(--card)); stroke: var(--bad) }

.piece { stroke: var(--state-color); stroke-width: 1.25; fill: none }
.piece rect { fill: color-mix(in srgb, var(--state-color) 16%, var(--card)) }
.piece.faulty rect { fill: var(--state-color) }
.cross { stroke: var(--card); stroke-width: 2.5 }
.piece:is(.missing, .given) rect { fill: none; stroke-dasharray: 3 3 }
.piece:is(.missing, .given) .detail { display: none }
