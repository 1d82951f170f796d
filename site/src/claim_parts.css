.claim-link { color: inherit; text-decoration: none }
.claim-link:hover { text-decoration: underline }
.claim-link b { color: var(--primary-text) }
p { margin: 0 }
.reason { margin-top: .3rem; font-style: italic }
