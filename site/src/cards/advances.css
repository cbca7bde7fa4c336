.nothing { margin: auto; padding: 1.5rem 0; color: var(--muted-foreground) }
.alert { margin: 0 }
