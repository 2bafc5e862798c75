.partners { display: grid; grid-template-columns: 1fr 1fr; gap: 6px; }
.partners button { justify-content: start; padding-inline: 8px; }
