/* A row has room for the three lines of the longest refusal, so that its button stays where it is. */
.trim { display: grid; grid-template-columns: 104px minmax(0, 1fr); align-items: center; gap: 12px; min-height: 48px; }
.trim p { line-height: 1.2; }
.trim p:not(.hint) { font-weight: 600; }
