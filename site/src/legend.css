.legend { display: flex; flex-wrap: wrap; gap: 0 12px; margin: 0; padding: 0; list-style: none; color: var(--faint); font-size: 11px; line-height: 15px; }
li { display: flex; align-items: center; gap: 5px; margin: 0; white-space: nowrap; }
li::before { content: ""; box-sizing: border-box; height: 8px; }

.bands li::before { width: 8px; border-radius: 2px; background: var(--tone); }

/* A road is dark, and its edges have the color. These follow road_art.stet. */
.roads { position: absolute; top: 8px; left: 8px; flex-direction: column; padding: 5px 8px; border-radius: 6px; background: #091426d0; pointer-events: none; }
.roads li::before { width: 16px; border-block: 2px solid var(--tone); background: color-mix(in srgb, var(--tone) 25%, #0d1719); }
.two-way { --tone: #8d97a0; }
.one-way { --tone: #3fe0a4; }
.built { --tone: #e4dcff; }
.flooding { --tone: #62c8ff; }
.flooded { --tone: #3d506f; }
.used { --tone: var(--picked-out); }

@media (max-width: 800px) {
  .roads { inset: 0 0 auto; flex-direction: row; justify-content: center; gap: 0 8px; padding: 2px 4px; border-radius: 0; font-size: 10px; line-height: 13px; }
  .roads li { gap: 3px; }
  .roads li::before { width: 11px; }
}
