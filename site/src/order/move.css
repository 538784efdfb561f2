.move { gap: .6rem; max-width: 34rem }
fieldset { display: grid; grid-template-columns: 3fr 2fr auto; gap: .6rem; min-width: 0; padding: 0; border: 0 }
legend { padding: 0; margin-bottom: .5rem; font-weight: 600 }
.alert { overflow-wrap: anywhere }

@media (max-width: 40rem) {
  fieldset { grid-template-columns: 3fr 2fr }
  select, button { min-height: 2.75rem }
  button { grid-column: 1 / -1 }
}
