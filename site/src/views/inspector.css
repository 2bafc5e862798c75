/* The note's column has one width, so that a trim can't change where the name and the stage wrap. */
header { display: grid; grid-template-columns: minmax(0, 1fr) 8rem; align-items: baseline; gap: 10px; }
h2 { overflow-wrap: anywhere; }
.pitch { display: flex; flex-direction: column; align-items: end; }
.pitch p { white-space: nowrap; }
#note { font: 1.6rem/1.2 var(--font-heading); }

/* Each row wraps by itself, and a value that doesn't fit beside its label has the whole next line. */
dl { display: grid; gap: 3px; }
dl > div { display: flex; flex-wrap: wrap; align-content: start; column-gap: 12px; }
dt, dd { margin: 0; font-size: 14px; font-weight: 400; }
dt { color: var(--muted-foreground); }
dd { flex: auto; text-align: right; }

.exposure { padding: 10px 12px; border-radius: 10px; background: var(--night); }
.meter { display: grid; grid-template-columns: 5em 1fr; align-items: center; }
#exposure { font-size: 13px; font-variant-numeric: tabular-nums; }
.singing b { color: var(--gold); }
.gauge { position: relative; height: 6px; border-radius: 3px; background: var(--line); }
.speed { height: 100%; border-radius: 3px; background: #73829c; transition: width 0.1s linear; }
.singing .speed { background: var(--gold); }
.threshold { position: absolute; top: -4px; width: 2px; height: 14px; background: white; }
