.selecting, .reworking { display: flex; gap: 4px; align-items: center; }
.count { flex: 1; margin: 0; font-size: 0.85rem; }
.reworking > button { flex: 1; }
