.cards { --gap: 0.75rem; margin: 0; padding: 0; outline: none; list-style: none }
.field { display: grid; gap: 0.35rem }
