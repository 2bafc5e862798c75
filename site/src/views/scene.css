.scene { position: absolute; inset: 0; background: #101a33; user-select: none; }
.bed { position: absolute; inset: 0; width: 100%; height: 100%; }

.mound, .singer { cursor: pointer; outline: none; }
.mound rect { fill: transparent; }
.mound ellipse { fill: #2b2521; stroke: #3f352b; stroke-width: 1.5; transition: fill 0.4s, stroke 0.2s; }
.mound.wet ellipse { fill: #1f3a50; }
.mound:hover ellipse { stroke: #a08b62; }
.mound[aria-pressed="true"] ellipse { stroke: #ffd98a; stroke-width: 2.5; }
.mound:focus-visible ellipse { stroke: white; stroke-width: 4; }
.mound text { fill: #d9ccb0; font: italic 13px var(--font-heading); text-anchor: middle; }
.plus { stroke: #7d6d55; stroke-width: 1.5; stroke-linecap: round; }
.marker { fill: #e9d9b0; stroke: #e9d9b0; stroke-width: 2.5; stroke-linecap: round; stroke-linejoin: round; }

.aim-mark { translate: 22px -12px; scale: 0.75; color: #a8dcff; pointer-events: none; }
.aim-mark > circle { fill: #12283d; }
.aim-mark.ready { scale: 0.9; color: #1d1708; }
.aim-mark.ready > circle { fill: var(--gold); }

.song { pointer-events: none; animation: appear 0.4s; }
.song text {
  fill: currentColor;
  font: 600 15px var(--font-sans);
  stroke: #141a2e;
  stroke-opacity: 0.75;
  stroke-width: 3.5;
  stroke-linejoin: round;
  paint-order: stroke;
}
.from-hole text { font-size: 12px; }
.ring { fill: none; stroke: currentColor; stroke-width: 1.5; opacity: 0; animation: spread 2.6s ease-out infinite; }
.ring.late { animation-delay: 1.3s; }

@keyframes appear { from { opacity: 0; } }
@keyframes spread {
  from { transform: scale(0.1); opacity: 0.9; }
  to { transform: scale(1.2); opacity: 0; }
}

@media (prefers-reduced-motion: reduce) {
  .ring { animation: none; transform: scale(0.5); opacity: 0.6; }
}

/* The picture is much smaller on a phone, so its words are drawn larger. */
@media (max-width: 700px) {
  /* A name moves to the right, to clear the stem in the next row. */
  .mound text { font-size: 28px; translate: 12px 11px; stroke: #1c2a20; stroke-width: 5; stroke-linejoin: round; paint-order: stroke; }
  .aim-mark, .aim-mark.ready { translate: -22px -14px; scale: 1.15; }
  .song text { font-size: 25px; }
  .from-hole text { font-size: 20px; }
}
