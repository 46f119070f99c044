.dismissible { display: flex; align-items: center; justify-content: space-between; gap: 1rem }
.dismissible > div { min-width: 0; overflow-wrap: anywhere }
.dismissible button { flex: none }
