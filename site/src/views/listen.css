.listen { position: absolute; top: 16px; left: 16px; max-width: 260px; }
button { min-width: 120px; min-height: 44px; border-radius: 22px; font-size: 1.1rem; }
button.primary { box-shadow: 0 0 28px #f0c87866; }
button:not(.primary) { background: #0c132080; }
p { margin-top: 8px; padding: 8px 12px; border-radius: 8px; background: var(--night); }

@media (max-width: 700px) {
  .listen { top: 10px; left: 10px; }
  button { min-width: 104px; font-size: 15px; }
}
