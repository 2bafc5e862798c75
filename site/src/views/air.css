.streaks { fill: #fff4e0; opacity: 0.26; pointer-events: none; }
.bearing { fill: #e8dcd0; opacity: 0.5; font: italic 17px var(--font-heading); text-anchor: middle; }
.bearing.windward { fill: var(--gold); opacity: 1; }

@media (max-width: 700px) {
  .bearing { font-size: 26px; }
}
