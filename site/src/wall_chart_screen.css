strong { font-size: 1.05rem; white-space: nowrap }
.setup-notes { white-space: normal; overflow-wrap: anywhere }

@media print { .print { display: none } }
