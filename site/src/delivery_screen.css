.list > li { align-items: center }
.deed { overflow-wrap: anywhere }
