.seed { display: flex; align-items: center; gap: 10px; text-align: left; }
.seed b { font-weight: 500; }
.seed small { display: block; color: var(--muted-foreground); font-size: 13px; }

svg { flex: none; }
.flare { fill: none; stroke: #a9bf94; stroke-dasharray: 2 3; }
.hollow { fill: #0a0f16; stroke: #efe3b8; stroke-width: 1.2; }

.genes { display: grid; grid-template-columns: auto 1fr; align-items: center; gap: 12px; }
.gene { display: grid; grid-template-columns: 40px 1fr 26px; align-items: center; gap: 6px; font-size: 13px; line-height: 21px; }
.gene .number { text-align: right; }
.bar { height: 5px; border-radius: 3px; background: var(--line); }
.bar i { display: block; height: 100%; border-radius: 3px; background: #9cc47a; }
