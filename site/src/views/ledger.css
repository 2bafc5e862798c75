.ledger { margin-top: 12px; padding: 16px 20px; border-radius: 14px; background: var(--panel); }
h2 { margin: 0; font-size: 1.6rem; color: #f6ead0; }
p { margin: 2px 0 10px; }

.winds { display: inline-grid; grid-template-columns: repeat(8, 28px); gap: 3px; vertical-align: middle; }
.winds span { display: grid; height: 22px; border-radius: 5px; background: var(--night); }
.winds .blowing { outline: 1px solid #f0c87899; }
.winds b { display: grid; place-content: center; border-radius: 5px; background: color-mix(in srgb, currentColor 22%, transparent); font-size: 11px; }
