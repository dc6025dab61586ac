.rack { display: flex; gap: 2px; overflow-x: auto; scrollbar-width: thin; }
button {
  flex: 1 0 3.7rem;
  display: grid;
  justify-items: center;
  gap: 1px;
  min-width: 0;
  padding: 4px 2px 2px;
  border-radius: 8px;
  color: var(--muted-foreground);
  font-size: 0.72rem;
  --thumbnail-size: 42px;
}
button:hover { background: #ffffff0d; }
button[aria-pressed="true"] { background: #f2b65a1f; color: var(--lamp); --thumbnail-edge: var(--lamp); }
span { max-width: 100%; overflow: hidden; text-overflow: ellipsis; white-space: nowrap; }
