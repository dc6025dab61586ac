.outlook { grid-area: sky; position: relative; container-type: size; overflow: hidden; user-select: none; }
canvas { position: absolute; width: 100%; height: 100%; cursor: crosshair; }
.expand { position: absolute; right: 8px; bottom: 8px; border-radius: 8px; background: #0d0e1acc; }
.alert { position: absolute; inset: 40% 10% auto; }

.captions { position: absolute; inset: 8px 12px auto; display: flex; flex-wrap: wrap; column-gap: 2rem; justify-content: space-between; pointer-events: none; }
.captions > p { margin: 0; color: #b4b8d8; font-size: 0.78rem; font-variant-numeric: tabular-nums; text-shadow: 0 0 4px black; }

/* On a phone, the sky stays in view while the bench and the desk scroll under it. */
@media (max-width: 820px) and (orientation: portrait) {
  .outlook { position: sticky; top: 0; z-index: 2; }
}

/* This box covers the stage just as draw/lens.stet frames it. */
.stage { position: absolute; bottom: 0; left: 50%; width: min(100cqw, 160cqh); aspect-ratio: 1.6; translate: -50%; pointer-events: none; }
.marker {
  position: absolute;
  padding: 0;
  aspect-ratio: 1;
  border-radius: 50%;
  translate: -50% -50%;
  opacity: 0.4;
  cursor: grab;
  pointer-events: auto;
  touch-action: none;
  --thumbnail-size: 100%;
  --thumbnail-edge: var(--lamp);
}
.marker:hover { opacity: 0.6; }
