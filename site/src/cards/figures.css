.cost { color: var(--fee); font-weight: 600 }
