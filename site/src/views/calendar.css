.calendar { display: flex; flex-wrap: wrap; align-items: center; gap: 8px; }
.calendar p { min-width: 7.5em; margin: 0 4px 0 0; color: var(--gold); font: 1.15rem var(--font-heading); }
.calendar label { margin-left: 6px; }

.news { position: absolute; top: 16px; right: 18px; max-width: 42%; text-align: right; pointer-events: none; }
.news p { margin: 0; color: var(--cream); font: italic 1.1rem/1.45 var(--font-heading); text-shadow: 0 1px 6px #101a33; }

@media (min-width: 1051px) {
  .calendar > * { flex: none; }
}

@media (min-width: 701px) and (max-width: 1050px) {
  .calendar { display: grid; grid-template-columns: repeat(4, auto); row-gap: 0; }
}

@media (max-width: 700px) {
  .calendar { position: fixed; inset: auto 0 0; z-index: 2; flex-wrap: nowrap; gap: 6px; padding: var(--day-bar-padding) 10px; border-top: 1px solid var(--line); background: var(--night); }
  .calendar p { min-width: 0; margin-right: auto; font-size: 14px; }
  .calendar button { padding-inline: 8px; font-size: 13px; }
  .calendar button :global(svg) { display: none; }
  .calendar label { flex: none; gap: 6px; width: 100px; margin: 0; font-size: 12px; line-height: 1.1; }
  .news { top: 10px; right: 10px; max-width: 60%; }
  .news p { font-size: 13px; line-height: 1.25; }
}
