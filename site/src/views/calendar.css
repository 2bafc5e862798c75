.calendar { display: flex; flex-wrap: wrap; align-items: center; gap: 8px; }
.calendar p { min-width: 7.5em; margin: 0 4px 0 0; color: var(--gold); font: 1.15rem var(--font-heading); }
.calendar label { margin-left: 6px; }

.news { position: absolute; top: 16px; right: 18px; max-width: 42%; text-align: right; pointer-events: none; }
.news p { margin: 0; color: #f6ead0; font: italic 1.1rem/1.45 var(--font-heading); text-shadow: 0 1px 6px #101a33; }

.moon circle { fill: #fdf3dc; opacity: 0.07; }
.moon path { fill: #fdf3dc; opacity: 0.92; }
