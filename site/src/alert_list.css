.news { display: flex; align-items: center; justify-content: space-between; gap: 1rem }
.news button { flex: none }
