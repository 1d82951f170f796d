p { margin: 0 }
.wording { display: grid; grid-template-columns: 2.5rem minmax(0, 1fr); align-items: baseline }
