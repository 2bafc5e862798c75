.stem, .sheen, .joints, .plume, .thread { fill: none; }
.sheen { stroke: #ffe9c4; opacity: 0.4; }
.joints { stroke-width: 2.2; stroke-linecap: round; }
.hole { fill: #120d0a; stroke: #f6e3bd; stroke-width: 1; }
.hole.waxed { fill: #f2b93b; }
.plume { stroke-width: 1; stroke-linecap: round; opacity: 0.75; }
.shoot { fill: #d4f59a; }
.mouth { fill: #1a140f; stroke: #efdcb0; stroke-width: 0.8; }
.thread { stroke: #ff6f5e; stroke-width: 1.8; stroke-linecap: round; }
