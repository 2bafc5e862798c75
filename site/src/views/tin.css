.saved { display: grid; grid-template-columns: 1fr auto; align-items: center; gap: 4px; }
