.list > li { align-items: center }
.deed { overflow-wrap: anywhere }
.deed :global(a.serial) { text-decoration: underline }
