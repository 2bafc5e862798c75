.partners { display: grid; grid-template-columns: repeat(2, minmax(0, 1fr)); gap: 6px; }
.partners button { justify-content: start; padding-inline: 8px; text-align: left; white-space: normal; overflow-wrap: anywhere; }
