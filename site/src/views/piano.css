.chord { min-width: 0; }
svg { display: block; width: 100%; max-height: 104px; }
.white { fill: #3a475e; }
.black { fill: var(--night); }
.gap { stroke: var(--night); }
text { fill: #d5dcea; font-size: 9px; text-anchor: middle; }
.stem { fill: #66748d; }
.stem.selected { fill: var(--gold); stroke: var(--gold); stroke-width: 2; }
.pin { --lightness: 76%; fill: currentColor; stroke: currentColor; stroke-width: 2; stroke-linecap: round; }

/* The height is fixed, so that nothing moves as gusts add and take away notes. */
ul, p { height: 40px; margin: 6px 0 0; font-size: 13px; line-height: 20px; text-align: center; }
ul { display: flex; flex-wrap: wrap; align-content: start; justify-content: center; gap: 0 14px; padding: 0; list-style: none; overflow-y: auto; }
ul:empty { display: none; }
li { margin: 0; white-space: nowrap; }
p { color: var(--muted-foreground); }

/* The piano is much smaller on a phone, so its labels are drawn larger. */
@media (max-width: 700px) {
  text { font-size: 20px; translate: 0 2px; }
}
