.corner, figure { background: #f1e8d4; color: #2b2440; font-family: var(--serif); text-align: center; }
canvas { display: block; width: 100%; height: auto; background: #090a18; }

.corner {
  position: absolute;
  bottom: 10px;
  left: 12px;
  display: block;
  width: clamp(76px, 16cqw, 200px);
  padding: 4px 4px 0;
  border-radius: 2px;
  box-shadow: 0 2px 14px black;
  font-size: 0.78rem;
  font-style: italic;
  transition: scale 0.2s;
}
.corner:hover { scale: 1.06; }

.enlargement { width: min(96vw, max(26rem, 138dvh - 150px)); max-width: none; max-height: 98dvh; padding: 12px 16px 16px; background: var(--panel); }
.bar { display: flex; flex-wrap: wrap; gap: 8px; align-items: center; }
figure { container-type: inline-size; margin: 0; padding: 3% 3% 2%; }
.title { width: 100%; height: auto; padding: 1.2cqw 0 0; border: 0; background: none; box-shadow: none; color: inherit; font: italic max(1rem, 3.6cqw) var(--serif); text-align: center; }
figcaption { color: inherit; font-size: max(0.7rem, 1.5cqw); }
