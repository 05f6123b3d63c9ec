.week-picker { display: flex; gap: 0.35rem; align-items: center }
select { flex: 1; min-width: 0; font-weight: 600; font-variant-numeric: tabular-nums }
