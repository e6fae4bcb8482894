.machine-picker { display: flex; align-items: center; gap: 0.6rem; width: 100%; max-width: 24rem; white-space: nowrap }
select { flex: 1; width: 0; min-width: 0; text-overflow: ellipsis }
.gone { overflow-wrap: anywhere }
.not-yet-run { justify-self: start; height: auto; border: 1px solid currentColor; background: var(--background); color: var(--foreground); white-space: normal }

@media print { .machine-picker { display: none } }
