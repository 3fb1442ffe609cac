/* GuestList makes its own announcements, in place of MultiSelect's. */
.stack :global(.multi-select [role="status"]) { display: none }

/* With no message to show, the status leaves no gap. */
[role="status"]:not(:has(.repeats)) { position: absolute }
.repeats { margin: 0; overflow-wrap: anywhere }
