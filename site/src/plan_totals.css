.tally { display: flex; align-items: center; justify-content: space-between; gap: 0.75rem }
.tally > strong { font-variant-numeric: tabular-nums }
