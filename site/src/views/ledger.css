.ledger { margin-top: 12px; padding: 16px 20px; border-radius: 14px; background: var(--panel); }
p { margin: 2px 0 10px; }

/* What a trim or the wind changes has one width, so that nothing wraps anew. If the page got shorter
   while it was scrolled to its foot, the reed's panel would move. */
.strength, .note, .length { display: inline-block; width: 4.9em; white-space: nowrap; }

.winds { --saturation: 80%; --lightness: 78%; display: inline-grid; grid-template-columns: repeat(8, 28px); gap: 3px; vertical-align: middle; }
.winds span { display: grid; height: 22px; border-radius: 5px; background: var(--night); }
.winds .blowing { outline: 1px solid #f0c87899; }
.winds b { display: grid; place-content: center; border-radius: 5px; background: color-mix(in srgb, currentColor 22%, transparent); font-size: 11px; }

/* A narrow screen drops the last columns, so that the winds still line up. */
@media (max-width: 1050px) {
  .ledger :global(tr > :nth-child(7)) { display: none; }
}

@media (max-width: 700px) {
  .ledger { margin-top: 8px; padding: 16px 12px; }
  .ledger :global(tr > :nth-child(n + 4)) { display: none; }
  .ledger :global(tr > *) { padding-inline: 0 6px; font-size: 13px; }
  .winds { grid-template-columns: repeat(8, 22px); gap: 2px; }
  .winds b { font-size: 10px; }
}
