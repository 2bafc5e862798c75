.banner { margin: 0; color: var(--gold); font: 1.15rem var(--font-heading); }
