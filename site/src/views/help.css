.suggestion { position: absolute; top: 74px; left: 20px; max-width: 290px; margin: 0; color: var(--cream); font: italic 1.15rem/1.4 var(--font-heading); pointer-events: none; }

.guide { width: min(760px, 100vw - 24px); max-width: none; }
h2 { outline: none; }
.topics { display: grid; grid-template-columns: repeat(auto-fit, minmax(260px, 1fr)); gap: 14px 28px; }
.topics p { margin: 0; color: #c9d2e0; }
.topics b { display: block; color: var(--gold); font: 1.1rem var(--font-heading); }

@media (max-width: 700px) {
  .suggestion { top: 9px; right: 10px; left: 124px; max-width: none; font-size: 14px; line-height: 1.2; }
}
