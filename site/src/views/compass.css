.wind { display: flex; align-items: center; gap: 18px; }
.dials { display: grid; gap: 10px; flex: 1; min-width: 130px; }
.reading { display: flex; justify-content: space-between; }
.reading b { font-weight: 400; color: var(--gold); font-variant-numeric: tabular-nums; }

.compass { position: relative; flex: none; width: 140px; height: 140px; border-radius: 50%; background: var(--night); }
.compass svg { position: absolute; inset: 28%; width: 44%; height: 44%; fill: var(--gold); }
.compass button {
  position: absolute;
  display: grid;
  place-content: center;
  width: 36px;
  height: 36px;
  min-height: 0;
  padding: 0;
  translate: -50% -50%;
  border: 1px solid var(--line);
  border-radius: 50%;
  background: #1c293d;
  font-size: 12px;
  font-weight: 600;
  transition: background 0.2s, color 0.2s;
}
.compass button:hover { border-color: var(--gold); }
.compass button[aria-pressed="true"] { background: var(--gold); color: #1d1708; }
