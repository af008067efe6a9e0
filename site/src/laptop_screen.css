.state { color: var(--state-color); font-weight: 500 }
.state::first-letter { text-transform: uppercase }
.state :global(a.serial) { text-decoration: underline }
.list > li { align-items: center }

/* The look narrows the gap in a row that has a button, which would put the names out of line. */
.parts > li { column-gap: .75rem }
