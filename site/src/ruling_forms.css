fieldset { max-height: 20rem; overflow-y: auto }
.ruling > p { margin-block: 0 }
.ruling { grid-template-columns: minmax(0, 1fr) }
