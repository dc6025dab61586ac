.desk {
  grid-area: desk;
  display: flex;
  flex-direction: column;
  gap: 2px;
  padding: 6px 12px 10px;
  border-top: 1px solid var(--seam);
}
.controls { display: flex; flex-wrap: wrap; gap: 2px; align-items: center; }
label { display: flex; gap: 6px; align-items: center; margin-left: auto; color: var(--muted-foreground); }
input { width: 6rem; }
.record[aria-pressed="true"] { background: #ff404826; color: #ff8a8f; }
