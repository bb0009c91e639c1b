.map { grid-area: map; position: relative; overflow: hidden; background: var(--night); user-select: none; }
canvas { position: absolute; inset: 0; width: 100%; height: 100%; touch-action: none; }
.notice { position: absolute; inset: 45% 0 auto; text-align: center; }
canvas.aimed { cursor: pointer; }
