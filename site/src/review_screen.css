.review {
  display: grid;
  grid-template-columns: minmax(0, 3fr) minmax(0, 2fr);
  align-items: start;
  gap: 1rem 2.5rem;
  border-inline-start: 4px solid var(--tone);
}
.review > * { margin: 0 }
.review .stack { --gap: .6rem }
.review h2 { font-family: var(--font-heading); font-size: 1.25rem }
.review h2 a { color: inherit }
.kind { font-weight: 600; color: var(--tone) }
.advice { white-space: pre-wrap; overflow-wrap: anywhere }
.changed-days { padding: 0; list-style: none }
.today { margin-bottom: .25rem; color: var(--muted-foreground) }

@media (width < 48rem) { .review { grid-template-columns: minmax(0, 1fr) } }
