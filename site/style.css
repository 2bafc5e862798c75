@import "stet/look";

@palette { color: #e6b860; gray: cool }

:root {
  --font-heading: "Iowan Old Style", "Palatino Linotype", Palatino, Georgia, "Liberation Serif", serif;
  --font-size: 14px;
  --radius: 8px;
  --night: #0c1320;
  --panel: #141e2e;
  --line: #2a3850;
  --gold: #f0c878;
}

html, body, .page { background: var(--night); }
h1, h2 { font-family: var(--font-heading); font-weight: 500; letter-spacing: 0; }

/* The look's grays are replaced by the blues of the marsh at dusk. */
.page {
  --background: var(--night);
  --card: var(--panel);
  --popover: #1a263a;
  --secondary: #24334b;
  --muted: #1c293d;
  --accent: #24334b;
  --border: var(--line);
  --muted-foreground: #a3b0c5;
}

.page { padding: 0 16px 16px; max-width: 1720px; margin: auto; }
.masthead { display: flex; flex-wrap: wrap; align-items: center; gap: 8px 16px; min-height: 60px; }
.masthead h1 { margin: 0 auto 0 0; font-size: 1.6rem; font-style: italic; color: #f6ead0; }

.extras { display: flex; }

.garden {
  display: grid;
  grid-template: "stage side" minmax(0, 1fr) "console side" auto / minmax(0, 1fr) 340px;
  gap: 12px;
  height: clamp(600px, 100dvh - 76px, 1040px);
}

.stage { grid-area: stage; position: relative; border-radius: 14px; overflow: hidden; }
.console { grid-area: console; display: grid; grid-template-columns: 300px minmax(0, 1fr); align-items: center; gap: 12px 24px; padding: 12px 16px; border-radius: 14px; background: var(--panel); }

.inspector { grid-area: side; display: flex; flex-direction: column; gap: 14px; padding: 16px; overflow-y: auto; border-radius: 14px; background: var(--panel); }
.inspector :is(h2, h3, p, dl, ul) { margin: 0; }
.inspector h2 { font-size: 1.6rem; color: #f6ead0; }
.inspector h3 { font: 600 11.5px var(--font-sans); letter-spacing: 0.07em; text-transform: uppercase; color: var(--muted-foreground); }
.inspector section { display: grid; gap: 8px; }
.inspector [role="tabpanel"] { display: grid; gap: 18px; padding: 0; }
.hint { color: var(--muted-foreground); font-size: 13px; }
.inspector .packet { justify-content: start; width: 100%; height: auto; padding: 6px 10px; font-weight: 400; white-space: normal; }

.toasts { --toasts-inset: auto auto 16px 16px; }

.page > footer { display: flex; flex-wrap: wrap; align-items: center; gap: 8px; margin-top: 16px; }
