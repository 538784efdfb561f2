.ledger p { margin-block: .5rem }
.nothing { opacity: .45 }
