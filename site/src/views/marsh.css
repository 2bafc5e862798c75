.marsh { position: absolute; inset: 0; width: 100%; height: 100%; }

/* A layer of its own saves repainting the scenery each time that a reed sways. */
.marsh { will-change: transform; }

path { stroke-linecap: round; stroke-linejoin: round; }
.stars { stroke: #fdf3dc; stroke-width: 1.6; opacity: 0.55; }
.ripples { stroke: #f3c9a8; stroke-width: 1; opacity: 0.16; }
.lily { fill: #2f5247; opacity: 0.8; }
.shallows { fill: #0a1220; stroke: #0a1220; stroke-width: 22; opacity: 0.3; }
.bank { fill: #171a1c; }
.stone { fill: #414757; stroke: #1b2029; stroke-width: 1; }
.tufts { fill: none; stroke: #46634a; stroke-width: 1.2; }
