strong { font-size: 1.05rem; white-space: nowrap }
.name, .setup-notes { overflow-wrap: anywhere }
.setup-notes { white-space: pre-line }

/* Long notes would otherwise squeeze a name until its words broke. */
.name { display: inline-block; min-width: 6rem; white-space: normal }

/* The mark hangs under the feed, which stays level with the speed. */
main :global(tr:has(.not-yet-run) td) { vertical-align: top }

/* On a phone a row is a card, where the feed and the speed share a line. A table ignores these. */
main :global(td:has(.name)) { flex: 0 0 100% }
main :global(td:has(strong)) { flex: 1 1 0; align-self: start }

@media print { .print { display: none } }
