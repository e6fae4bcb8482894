.name { font-weight: 600; white-space: normal; overflow-wrap: anywhere }
.badge { margin-inline-start: 0.5rem }
