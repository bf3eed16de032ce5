small.identifier { color: var(--tint); font-weight: 600 }
.no-vote { width: 100%; margin: 0; font-size: 0.825rem }
