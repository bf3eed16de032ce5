.welcome {
  display: grid;
  grid-template-columns: minmax(0, 1fr) minmax(0, 1fr);
  gap: 2rem 4rem;
  align-items: center;
  width: 100%;
  max-width: 78rem;
  margin: auto;
  padding: 2rem;
}

h1 { font-size: clamp(1.9rem, 3.4vw, 2.9rem); line-height: 1.1; letter-spacing: -0.025em }
h1 em { display: block; color: var(--primary-text); font-family: Charter, Georgia, "Liberation Serif", serif; font-weight: 500; white-space: nowrap }
.pitch p { max-width: 34rem; margin: 1rem 0 2rem; color: var(--muted-foreground); font-size: 1.1rem }

textarea { field-sizing: fixed; height: 15rem; max-height: none; font: 0.85rem/1.5 var(--mono); tab-size: 12 }
textarea::placeholder { font-family: var(--font-sans); font-size: 0.95rem; white-space: normal }

.samples { display: flex; flex-wrap: wrap; gap: 0.5rem 0.75rem; align-items: center }
.open-sheet small { display: block }

@media (width < 60rem) {
  .welcome { grid-template-columns: minmax(0, 1fr); padding: 1.25rem 1rem }
  .pitch p { margin-bottom: 1.25rem }
  textarea { height: 9rem }
}
