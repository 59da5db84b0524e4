.lot-actions { display: flex; gap: 0.25rem; justify-content: end }
.lot-actions button { margin: 0 }
