.choices, .offers { display: grid; grid-template-columns: repeat(2, minmax(0, 1fr)); gap: 6px; }
.choices label { gap: 2px; color: var(--muted-foreground); font-size: 13px; font-weight: 400; }
.choices select { width: 100%; color: var(--foreground); font-size: 13px; }
.offers p { grid-column: 1 / -1; }
.offers button { padding-inline: 4px; font-size: 13px; }
.offers button[aria-pressed="true"] { background: var(--gold); color: #1d1708; }

.current { display: flex; justify-content: space-between; align-items: center; gap: 8px; padding: 8px 12px; border-radius: 10px; background: var(--night); }
.current b { color: var(--gold); }
.current button { flex: none; }
