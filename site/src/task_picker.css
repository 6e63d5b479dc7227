.picker { display: grid; gap: 0.5rem }
.titled { padding-block: 0.375rem; white-space: normal }
