.card { --gap: 0.25rem }
.uncollected { flex-wrap: wrap; justify-content: space-between }
.about { flex: 1 1 14rem; overflow-wrap: anywhere }
.row { flex: 0 1 auto }
