.plan-total { display: grid; gap: 0.375rem; --gauge-height: 1rem }
.plan-total p { margin: 0 }
.limit-label { margin-top: -0.25rem; font-weight: 600; text-align: center }
