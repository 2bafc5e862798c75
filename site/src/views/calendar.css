.calendar { display: flex; flex-wrap: wrap; align-items: center; gap: 8px; }
.calendar p { min-width: 7.5em; margin: 0 4px 0 0; color: var(--gold); font: 1.15rem var(--font-heading); }
.calendar label { margin-left: 6px; }

/* It's out of the way while it's empty, but not hidden, so that a screen reader hears it fill. */
.ready-reeds { display: flex; flex-wrap: wrap; justify-content: end; gap: 0 16px; max-height: 140px; overflow-y: auto; }
.ready-reeds:empty { position: absolute; }
.ready-reeds button { min-height: 26px; padding: 0; color: var(--gold); white-space: nowrap; outline-offset: -2px; }

.news { position: absolute; top: 16px; right: 18px; max-width: 42%; text-align: right; pointer-events: none; }
.news p { margin: 0; color: var(--cream); font: italic 1.1rem/1.45 var(--font-heading); text-shadow: 0 1px 6px #101a33; }

/* A wide page has room for the lines before the date, so that the buttons stay where they are. */
@media (min-width: 1051px) {
  .calendar:has(.ready-reeds button) { flex: 1; flex-wrap: nowrap; }
  .calendar > * { flex: none; }
  .calendar .ready-reeds { flex: 1; margin-right: 12px; }
}

@media (min-width: 701px) and (max-width: 1050px) {
  .calendar { display: grid; grid-template-columns: repeat(4, auto); row-gap: 0; }
  .calendar:has(.ready-reeds button) { padding-top: 14px; }
  .ready-reeds { grid-area: 2 / 1 / auto / -1; contain: inline-size; justify-content: start; }
}

@media (max-width: 700px) {
  .calendar { position: fixed; inset: auto 0 0; z-index: 2; flex-wrap: nowrap; gap: 6px; padding: 8px 10px; border-top: 1px solid var(--line); background: var(--night); }
  .calendar p { min-width: 0; margin-right: auto; font-size: 14px; }
  .calendar button { padding-inline: 8px; font-size: 13px; }
  .calendar button :global(svg) { display: none; }
  .calendar label { flex: none; gap: 6px; width: 100px; margin: 0; font-size: 12px; line-height: 1.1; }
  .ready-reeds:not(:empty) { position: absolute; inset: auto 0 100%; justify-content: start; padding: 4px 10px; border-top: 1px solid var(--line); background: var(--night); }
  .calendar .ready-reeds button { min-height: 30px; padding: 0; }
  .news { top: 10px; right: 10px; max-width: 60%; }
  .news p { font-size: 13px; line-height: 1.25; }
}
