section, ul { --gap: 0.75rem; margin: 0; padding: 0; outline: none; list-style: none }
#look-alikes { --gap: 1.25rem; scroll-margin-block: 1rem 5rem }
h2 { font-size: 1rem }
p { margin: -0.5rem 0 0; font-size: 0.875rem }
.merge-all { flex-wrap: nowrap }
.merge-all button { flex: none }
.unanswered { display: flex; flex-wrap: wrap; gap: 0.25rem 1rem; align-items: center; justify-content: space-between }
