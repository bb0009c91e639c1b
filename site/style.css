@import "stet/look";
@palette { color: #f2b155; gray: cool }

:root {
  --font-size: 14px;
  --night: #06183a;
  --chrome: #091426;
  --rule: #1d2d47;
  --faint: #93a5c0;
  --at-home: #66799a;
  --moving: #ffb84f;
  --sheltered: #5fd99a;
  --no-plan: #ff6675;
  --water: #2f9fe0;
  --reversed: #6dffc4;
  --picked-out: #e08cff;
}

html, body { height: 100%; margin: 0; background: var(--chrome); }

main {
  --background: var(--chrome);
  --card: var(--chrome);
  --popover: #13223b;
  --muted: #13223b;
  --secondary: #1d2d47;
  --accent: #1d2d47;
  --border: var(--rule);
  --muted-foreground: var(--faint);
  display: grid;
  grid-template: "map panel" minmax(0, 1fr) "timeline panel" auto / minmax(0, 1fr) 340px;
  height: 100dvh;
  font-variant-numeric: tabular-nums;
}

.at-home { --tone: var(--at-home); }
.moving { --tone: var(--moving); }
.sheltered { --tone: var(--sheltered); }
.no-plan { --tone: var(--no-plan); }

@media (max-width: 800px) {
  main .toasts { --toasts-inset: auto 12px 12px auto; }
  main { grid-template: "map" min(55dvh, 100vw) "timeline" auto "panel" minmax(0, 1fr) / minmax(0, 1fr); }
}

.toasts { --toasts-inset: 12px 352px auto auto; }

/* The result takes its room from the foot of the panel, so that nothing else moves. Messages keep
   off both it and the map while it shows. */
main:has(.result) { grid-template: "map panel" minmax(0, 1fr) "map result" auto "timeline result" auto / minmax(0, 1fr) 340px; }
main:has(.result) .toasts { --toasts-inset: 0 0 auto auto; width: 340px; }
.result { grid-area: result; display: grid; anchor-name: --result; background: var(--popover); }
.mishaps { padding: 6px 16px; }

@media (max-width: 800px) {
  main:has(.result) { grid-template: "map" minmax(0, min(55dvh, 100vw)) "timeline" auto "panel" minmax(32px, 1fr) "result" auto / minmax(0, 1fr); }
  main:has(.result) .toasts { --toasts-inset: auto 0 130px auto; width: auto; }
  @supports (anchor-name: --result) {
    main:has(.result) .toasts { --toasts-inset: auto 0 anchor(--result top) auto; }
  }
}

/* The pointer passes through a card, to the map under it. */
.map-card { border-radius: 8px; padding: 9px 12px; border: 1px solid #34496b; background: #091426ee; pointer-events: none; }
