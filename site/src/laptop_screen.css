.note { white-space: pre-wrap; overflow-wrap: anywhere }
.state { color: var(--state-color); font-weight: 500 }
.state::first-letter { text-transform: uppercase }
