.status { white-space: normal }
.claim-link b { color: var(--primary-text) }
p { margin: 0 }
.reason { margin-top: .3rem; font-style: italic }
