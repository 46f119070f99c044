.news { display: flex; align-items: center; justify-content: space-between; gap: 1rem }
.news > div { min-width: 0; overflow-wrap: anywhere }
.news button { flex: none }
