.small-print {
  display: grid;
  grid-template-columns: repeat(auto-fit, minmax(min(100%, 18rem), 1fr));
  gap: 1rem 2.5rem;
  padding: 0.75rem 1.25rem 0;
}

h2 { margin: 0 0 0.25rem; font: 700 1.05rem var(--font-heading) }
p { margin: 0; color: var(--muted-foreground); font-size: 0.9rem }
