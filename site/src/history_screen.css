.history > li { align-items: baseline }
.history > li > div { flex: 1 1 18rem }
