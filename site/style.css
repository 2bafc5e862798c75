@import "stet/look";

@palette { color: #e6b860; gray: cool }

:root {
  --font-heading: "Iowan Old Style", "Palatino Linotype", Palatino, Georgia, "Liberation Serif", serif;
  --font-size: 14px;
  --radius: 8px;

  --night: #0c1320;
  --panel: #141e2e;
  --line: #2a3850;
  --gold: #f0c878;
  --cream: #f6ead0;

  --background: var(--panel);

  /* The look's buttons are tallest on a touch screen. */
  --tallest-button: 44px;

  /* On a phone the day buttons lie in a bar along the foot of the screen, and the page ends above it. */
  --day-bar-padding: 8px;
  --day-bar-room: calc(var(--tallest-button) + 2 * var(--day-bar-padding) + 16px);
}

/* The page is always dark, and the look's grays give way to the blues of the marsh at dusk. */
.page {
  --card: var(--panel);
  --popover: #1a263a;
  --secondary: #24334b;
  --muted: #1c293d;
  --accent: #24334b;
  --border: var(--line);
  --muted-foreground: #a3b0c5;
}

html, body, .page { background: var(--night); }
h1, h2 { margin: 0; color: var(--cream); font: 500 1.6rem/1.2 var(--font-heading); letter-spacing: 0; }
.hint { color: var(--muted-foreground); font-size: 13px; }
.toasts { --toasts-inset: 72px 380px auto auto; }
.confirm h2 { margin-bottom: 8px; }

/* Whatever shows a note takes that note's color, from the --hue that its view gives it. */
.tinted { color: hsl(var(--hue) var(--saturation, 90%) var(--lightness, 80%)); }

/* The frame */

.page { max-width: 1720px; margin: auto; padding: 0 16px 16px; }
.page > footer { display: flex; flex-wrap: wrap; align-items: center; gap: 8px; margin-top: 16px; }
.masthead { display: flex; flex-wrap: wrap; align-items: center; gap: 0 16px; min-height: 60px; }
.masthead h1 { margin-right: auto; font-style: italic; }
.extras { display: flex; }

.garden {
  display: grid;
  grid-template: "stage side" minmax(0, 1fr) "console side" auto / minmax(0, 1fr) 340px;
  gap: 12px;
  height: clamp(600px, 100dvh - 76px, 1040px);
}

.stage { grid-area: stage; position: relative; border-radius: 14px; overflow: hidden; }
.console, .inspector { border-radius: 14px; background: var(--panel); }

.console {
  grid-area: console;
  display: grid;
  grid-template-columns: 300px minmax(0, 1fr);
  align-items: center;
  gap: 12px 24px;
  padding: 12px 16px;
}

/* The plot's panel, whose parts are drawn by several files */

.inspector { grid-area: side; display: flex; flex-direction: column; gap: 14px; padding: 16px; overflow-y: auto; }
.inspector > * { flex: none; }
.inspector :is(h3, p, dl) { margin: 0; }
.inspector section { display: grid; gap: 8px; }
.inspector [role="tabpanel"] { display: grid; gap: 18px; padding: 0; }

/* No trim and no wind may move a control, so words that they change keep room for their longest. */
.inspector .two-lines { min-height: 2lh; }

/* These shift within their room, and a browser would scroll the page to follow them. */
.inspector dd, .trim p, .chord li { overflow-anchor: none; }

.inspector h3 {
  color: var(--muted-foreground);
  font: 600 11.5px var(--font-sans);
  letter-spacing: 0.07em;
  text-transform: uppercase;
}

.inspector .packet {
  justify-content: start;
  width: 100%;
  height: auto;
  padding: 6px 10px;
  font-weight: 400;
  white-space: normal;
}

/* Smaller screens */

@media (max-width: 1050px) {
  .garden {
    grid-template: "stage stage" auto "console side" auto / minmax(0, 1fr) 340px;
    height: auto;
  }

  .toasts { --toasts-inset: 72px 28px auto auto; }
  .masthead { column-gap: 8px; }
  .masthead h1 { font-size: 1.25rem; }
  .stage { height: min(64vw, 90dvh); }
  .console { grid-template-columns: minmax(0, 1fr); align-content: start; }
}

@media (max-width: 700px) {
  .page { padding: 0 8px var(--day-bar-room); }
  .masthead { gap: 4px; min-height: 52px; padding: 4px 0 4px 6px; }
  .garden { grid-template: "stage" "console" "side" / minmax(0, 1fr); gap: 8px; }
  .stage { --stage-height: calc(60vw + 64px); height: var(--stage-height); }
  .toasts { --toasts-inset: auto 8px 68px 8px; }
}

/* On an upright phone, the picture stays in sight while the controls scroll under it. */
@media (max-width: 700px) and (min-height: 640px) {
  .stage { position: sticky; top: 0; z-index: 1; }
}
