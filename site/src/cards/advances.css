.nothing { margin: auto; padding: 1.5rem 0; color: var(--muted-foreground) }
.alert { margin: 0 }
.other-sets { margin: 0; color: var(--muted-foreground) }
.other-sets a { margin-left: 0.4rem; white-space: nowrap }
