.tools { flex-wrap: nowrap; max-width: 100% }
.tools input { min-width: 0; flex: 0 1 15rem }
