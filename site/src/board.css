.board { flex: none; margin: 0 -6px; font-size: 12px; }
.board :global(table) { font-size: inherit; }
.board :global(:is(td, th)) { height: auto; padding: 4px 6px; font-size: inherit; white-space: nowrap; }
svg { display: block; width: 100%; min-width: 84px; height: 15px; border-radius: 2px; background: #13223b; }
polygon { fill: var(--moving); }
.water { fill: #175a99; }
.wait { fill: var(--picked-out); opacity: 0.55; }
.now { fill: white; }
.passed { color: var(--water); }
b { color: var(--no-plan); }
.board :global(:is(div, table, thead, tr, th)) { --row-background: var(--chrome); background-color: var(--chrome); }
.name { display: flex; align-items: center; gap: 2px; }
button { color: inherit; font: inherit; text-decoration: underline dotted var(--faint); text-underline-offset: 3px; }
button[aria-expanded=true] { color: var(--picked-out); }

/* The charts give up some room, or a long name would lose its second mark. */
.board:has(:global(.order-mark)) svg { min-width: 66px; }
