.timeline { padding: 0 18px 16px; border-radius: 8px; background: linear-gradient(#090a18, #1b1630); box-shadow: inset 0 0 0 1px var(--seam); user-select: none; }

.ruler { position: relative; height: 22px; }
.ruler > span { position: absolute; top: 3px; padding-left: 4px; border-left: 1px solid var(--seam); color: var(--muted-foreground); font-size: 0.68rem; white-space: nowrap; }
/* The playhead stands in for this slider's thumb. */
.time { position: absolute; left: -8px; width: calc(100% + 16px); height: 100%; min-height: 0; opacity: 0; cursor: col-resize; }
.ruler:has(:focus-visible) { outline: 2px solid var(--ring); }

#lane { position: relative; height: 54px; cursor: copy; }
.playhead { position: absolute; top: -22px; bottom: -16px; width: 2px; background: var(--lamp); box-shadow: 0 0 8px var(--lamp); pointer-events: none; }
.cue { position: absolute; min-height: 0; border-radius: 50%; translate: -50% -50%; cursor: grab; touch-action: none; --thumbnail-size: 28px; }
.cue[aria-pressed="true"] { z-index: 1; --thumbnail-size: 34px; --thumbnail-edge: var(--lamp); }
#lane > p { margin: 0; padding-top: 14px; color: var(--muted-foreground); text-align: center; pointer-events: none; }

@media (max-width: 820px) {
  #lane { height: 96px; }
}
