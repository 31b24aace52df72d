.comparison { grid-column: 1 / -1 }
label { display: flex; gap: 8px; align-items: center; white-space: nowrap }
select { min-width: 0 }
