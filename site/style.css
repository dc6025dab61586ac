@import "stet/look";
@palette { color: #f2b65a; gray: cool }

:root {
  --font-size: 14px;
  --spacing: 3.5px;
  --serif: Georgia, "Times New Roman", serif;
  --panel: #0d0e1a;
  --seam: #262840;
  --lamp: #f2c078;
  --narrow-sky-height: min(70vw, 70dvh);
}

body { margin: 0; background: var(--panel); }

main {
  --shell-size: clamp(220px, 100dvh - 380px, max(312px, 24vw - 28px));
  display: grid;
  grid-template: "bench sky" minmax(12rem, 1fr) "bench desk" auto / max(340px, 24vw) minmax(0, 1fr);
  height: 100dvh;
  background: var(--panel);
}
main.watching { grid-template: "sky" 100dvh / 1fr; }

.thumbnail {
  display: block;
  width: var(--thumbnail-size);
  height: var(--thumbnail-size);
  border: 1.5px solid var(--thumbnail-edge, #4d3f36);
  border-radius: 50%;
  background: #08070d;
}

/* One of these buttons is a menu's, which the bench's own styles don't reach. */
.bench > footer > button { flex: 1 1 auto; padding-inline: 4px; }

.option { display: flex; gap: 8px; align-items: center; --thumbnail-size: 26px; }

@media (max-width: 820px) {
  main {
    --shell-size: min(78vw, 420px);
    grid-template: "sky" var(--narrow-sky-height) "bench" auto "desk" auto / minmax(0, 1fr);
    height: auto;
  }
}

/* Here the sky sticks to the top, so whatever gets the focus has to scroll clear of it. */
@media (max-width: 820px) and (orientation: portrait) {
  :root { scroll-padding-top: calc(var(--narrow-sky-height) + 3rem); }
}
