.stats { margin-top: 1.25rem }
.caveat { flex: 1 1 20rem; margin: 0 }

@media (max-width: 40rem) {
  .stats { grid-template-columns: repeat(4, 1fr); gap: .75rem }
  .stats dt { min-height: 2.8em; font-size: .75rem }
}
