.segmented { display: flex; flex-wrap: nowrap; width: 100%; }
.segmented > button { flex: 1; min-width: 0; padding-inline: 0; }
.segmented > button[aria-pressed="true"] { background: #f2b65a2b; color: var(--lamp); }
.hint { margin: 0; color: var(--lamp); font-size: 0.8rem; text-align: center; }

.settings { display: grid; grid-template-columns: 3.2rem minmax(0, 1fr); gap: 4px; align-items: center; }
.settings > span { color: var(--muted-foreground); font-size: 0.78rem; }

.swatches { display: flex; justify-content: space-between; }
.swatches > button {
  width: 24px;
  height: 24px;
  min-height: 0;
  border-radius: 50%;
  background: radial-gradient(currentColor 7px, transparent 8px);
}
.swatches > button[aria-pressed="true"] { box-shadow: inset 0 0 0 1.5px currentColor, 0 0 10px -2px currentColor; }
