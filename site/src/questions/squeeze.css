.how { margin: 0; padding-inline-start: 1.4rem }
.how li::marker { color: var(--primary-text); font-weight: 700 }
