.state { color: var(--state-color); font-weight: 500 }
.state::first-letter { text-transform: uppercase }
.state :global(a.serial) { text-decoration: underline }
.list > li { align-items: center }
