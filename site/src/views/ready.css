/* The ready reeds' lines, and all that the rest of the page does to keep them and "Pinch the tip" in
   view. The page has the class `waiting` while any reed is ready. */

:global(.page) {
  --lines-height: 140px;
  --pinch-room: calc(var(--tallest-button) + 8px);

  /* How much of the screen's foot may be covered, which here is by a notice that storage is full. */
  --foot-room: clamp(8px, 100dvh - 320px, 96px);
}

/* When it's scrolled to, the button stops above whatever lies along the foot of the screen. */
:global(#pinch) { scroll-margin-bottom: var(--foot-room); }

.ready-reeds { display: flex; flex-wrap: wrap; justify-content: end; gap: 0 16px; max-height: var(--lines-height); overflow-y: auto; }
.ready-reeds button { min-height: 26px; padding: 0; color: var(--gold); white-space: nowrap; outline-offset: -2px; }

/* It's out of the way while it's empty, but not hidden, so that a screen reader hears it fill. */
.ready-reeds:empty { position: absolute; }

/* A wide page has room for the lines before the date, so that the buttons stay where they are. */
@media (min-width: 1051px) {
  .ready-reeds { flex: 1; margin-right: 12px; }
  :global(.waiting .calendar) { flex: 1; flex-wrap: nowrap; }
}

/* On a tablet the lines are under the day buttons, and stay put as they scroll the page. Otherwise
   the reed's controls could come under the finger that pressed one. */
@media (min-width: 701px) and (max-width: 1050px) {
  .ready-reeds { grid-area: 2 / 1 / auto / -1; contain: inline-size; justify-content: start; }
  :global(.waiting .calendar) { padding-top: 14px; }
  :global(.waiting .masthead) { position: sticky; top: 0; z-index: 2; background: var(--night); }
}

/* On a phone the lines stand on the bar of day buttons, at the foot of the screen. */
@media (max-width: 700px) {
  .ready-reeds:not(:empty) { position: absolute; inset: auto 0 100%; justify-content: start; padding: 4px 10px; border-top: 1px solid var(--line); background: var(--night); }
  .ready-reeds button { min-height: 30px; font-size: 13px; }

  /* That's the bar, the lines and a gap, unless they'd push the button off the top of the screen. */
  :global(.page) { --foot-room: min(var(--day-bar-room) + var(--lines-height) + 16px, 100dvh - var(--pinch-room)); }
  :global(.page.waiting) { padding-bottom: var(--foot-room); }
}

/* An upright phone keeps the picture in sight, but it gives way if it would leave the button no room. */
@media (max-width: 700px) and (min-height: 640px) {
  :global(.waiting .stage) { top: min(0px, 100dvh - var(--foot-room) - var(--pinch-room) - var(--stage-height)); }
}
