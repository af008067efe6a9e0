.ticket { border-color: var(--primary) }
.step { font-size: 1.1rem }
.step-icon { display: grid; flex: none; place-items: center; width: 2.5rem; height: 2.5rem; border-radius: var(--radius); color: var(--state-color); background: color-mix(in srgb, var(--state-color) 12%, var(--card)) }
.alert { overflow-wrap: anywhere }
li { column-gap: .75rem }

/* The look would cut this line short on a phone, and it names the crate. */
small { white-space: normal }
