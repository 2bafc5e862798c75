@import "stet/look";

@palette { color: #e6b860; gray: cool }

:root {
  --font-heading: "Iowan Old Style", "Palatino Linotype", Palatino, Georgia, "Liberation Serif", serif;
  --font-size: 14px;
  --radius: 8px;
  --night: #0c1320;
  --panel: #141e2e;
  --line: #2a3850;
  --gold: #f0c878;
}

html, body, .page { background: var(--night); }
h1, h2 { font-weight: 500; letter-spacing: 0; }

.page { padding: 0 16px 16px; max-width: 1720px; margin: auto; }
.masthead { display: flex; flex-wrap: wrap; align-items: center; gap: 8px 16px; min-height: 60px; }
.masthead h1 { margin: 0 auto 0 0; font-size: 1.6rem; font-style: italic; color: #f6ead0; }

.stage { position: relative; height: 540px; border-radius: 14px; overflow: hidden; }
.console { display: grid; grid-template-columns: 300px minmax(0, 1fr); align-items: center; gap: 12px 24px; padding: 12px 16px; border-radius: 14px; background: var(--panel); }
