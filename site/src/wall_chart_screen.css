strong { font-size: 1.05rem; white-space: nowrap }
.name, .setup-notes { white-space: normal; overflow-wrap: anywhere }

/* Long notes would otherwise squeeze a name until its words broke. */
.name { display: inline-block; min-width: 6rem }

@media print { .print { display: none } }
