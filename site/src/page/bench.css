.bench {
  grid-area: bench;
  display: flex;
  flex-direction: column;
  gap: 7px;
  padding: 10px 13px 12px 14px;
  overflow-y: auto;
  border-right: 1px solid var(--seam);
}
h1 { margin: 0; color: var(--lamp); font: italic 1.4rem/1.2 var(--serif); }
.open-shell { position: relative; flex: none; align-self: center; }
canvas { display: block; width: var(--shell-size); height: var(--shell-size); cursor: crosshair; touch-action: none; }
.crosshair, #bench-keys { position: absolute; visibility: hidden; color: white; pointer-events: none; }
.crosshair { display: flex; translate: -50% -50%; filter: drop-shadow(0 0 2px black); }
#bench-keys { inset: auto 0 0; background: #0d0e1acc; text-align: center; }
.verdict { position: absolute; inset: 0 auto auto 0; pointer-events: none; }
.verdict > span { padding: 2px 4px; border-radius: 4px; background: #0d0e1acc; }
canvas:focus-visible ~ .crosshair, canvas:focus-visible ~ #bench-keys { visibility: visible; }
p { margin: 0; color: var(--muted-foreground); font-size: 0.78rem; }

header, footer, .label { display: flex; gap: 6px; align-items: center; }
h1, .name { flex: 1; }
.name { min-width: 0; min-height: 0; padding: 1px 4px; border-color: transparent; background: none; box-shadow: none; font: italic 1.05rem var(--serif); }
.name:hover { border-color: var(--seam); }
.label { flex-wrap: wrap; }
