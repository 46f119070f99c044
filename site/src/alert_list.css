.news { display: flex; align-items: center; justify-content: space-between; gap: 1rem }
.news > div { display: grid; gap: 0.25rem; min-width: 0; overflow-wrap: anywhere }
.news button { flex: none }
