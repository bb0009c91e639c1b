.map { grid-area: map; position: relative; overflow: hidden; background: var(--night); user-select: none; }
canvas { position: absolute; inset: 0; width: 100%; height: 100%; touch-action: none; }
.notice { position: absolute; inset: 45% 0 auto; text-align: center; }
canvas.aimed { cursor: pointer; }
canvas:focus-visible { outline: 2px solid var(--moving); outline-offset: -2px; }

.keys { position: absolute; z-index: 1; bottom: 8px; left: 8px; max-width: calc(100% - 132px); margin: 0; padding: 4px 10px; border-radius: 6px; background: #091426ee; pointer-events: none; }
canvas:not(:focus-visible) + .keys { display: none; }
