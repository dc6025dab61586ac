.selecting, .reworking { display: flex; gap: 4px; align-items: center; }
.count { flex: 1; margin: 0; font-size: 0.85rem; }
.reworking > button { flex: 1; }

.trail { flex: 1 1 auto; display: flex; gap: 2px; align-items: center; min-width: 0; font: italic 1.05rem var(--serif); white-space: nowrap; }
.trail > button { display: block; min-width: 0; padding: 2px 4px; overflow: hidden; font: inherit; text-overflow: ellipsis; }
.trail > button:not(:first-child), .trail > span { flex: none; }
