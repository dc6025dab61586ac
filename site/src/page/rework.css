.selecting, .reworking { display: flex; gap: 4px; align-items: center; }
.count { flex: 1; margin: 0; font-size: 0.85rem; }
.reworking > button { flex: 1; }

.trail { flex: 1 1 auto; display: flex; flex-wrap: wrap; gap: 2px; align-items: center; font: italic 1.05rem var(--serif); }
.trail > button { padding: 2px 4px; font: inherit; }
