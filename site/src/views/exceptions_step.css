ul { margin: 0; padding: 0; outline: none; list-style: none }
.exceptions { --gap: 0.75rem }
.left { margin-inline-start: auto; color: var(--trouble); font-weight: 600 }
h2 { font-size: 1rem }

:is(.corrections, .differences) li { display: flex; gap: 0.5rem; align-items: center; justify-content: space-between; padding: 0.45rem 0.5rem 0.45rem 1rem }
:is(.corrections, .differences) p { margin: 0; overflow-wrap: anywhere }
del { color: var(--trouble) }
ins { color: var(--settled); font-weight: 600; text-decoration: none }
