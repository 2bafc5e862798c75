header, .spread { display: flex; justify-content: space-between; align-items: baseline; gap: 10px; }
.pitch { flex: none; text-align: right; }
#note { font: 1.6rem var(--font-heading); }

dl { display: grid; grid-template-columns: auto 1fr; gap: 3px 12px; }
dt, dd { margin: 0; font-size: 14px; font-weight: 400; }
dt { color: var(--muted-foreground); }
dd { text-align: right; }

.exposure { padding: 10px 12px; border-radius: 10px; background: var(--night); }
.exposure span { font-size: 13px; font-variant-numeric: tabular-nums; }
.singing b { color: var(--gold); }
.gauge { position: relative; height: 6px; border-radius: 3px; background: var(--line); }
.speed { height: 100%; border-radius: 3px; background: #73829c; transition: width 0.1s linear; }
.singing .speed { background: var(--gold); }
.threshold { position: absolute; top: -4px; width: 2px; height: 14px; background: white; }
