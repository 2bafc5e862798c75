.ghost { flex: none; align-self: end; margin-top: auto; color: var(--muted-foreground); }
p { margin: 0; }
