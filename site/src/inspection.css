.checklist { gap: 0.5rem }
.checklist label { width: 100%; padding: 0.75rem; border: 1px solid var(--border); border-radius: var(--radius); cursor: pointer; overflow-wrap: anywhere }
.checklist label:has(:checked) { border-color: var(--primary) }
.checklist .pledge { background: var(--gold-wash) }
.checklist button { width: 100%; margin-block-start: 0.5rem }
