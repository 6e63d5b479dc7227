.plan-total { display: grid; gap: 0.375rem }
.plan-total p { margin: 0 }
