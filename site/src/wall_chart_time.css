@media screen { .print-only { display: none } }
