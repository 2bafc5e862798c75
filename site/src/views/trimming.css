.trim { display: grid; grid-template-columns: 104px minmax(0, 1fr); align-items: center; gap: 12px; }
.trim p { line-height: 1.2; }
.trim p:not(.hint) { font-weight: 600; }
