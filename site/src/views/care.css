.drops { display: flex; gap: 3px; }
.drops i { flex: 1; height: 10px; border-radius: 5px; background: var(--line); transition: background 0.3s; }
.drops i.full { background: #6dbbf2; }

/* A gap marks off each night's water. */
.drops i:nth-child(8n):not(:last-child) { margin-right: 8px; }

.pourings { display: grid; grid-template-columns: repeat(3, 1fr); gap: 6px; }
.forecast span { color: var(--muted-foreground); }
.forecast small { display: block; font-size: 13px; color: var(--gold); }
.hole { display: flex; justify-content: space-between; align-items: center; }
