.tools { display: grid; gap: 7px; margin: 0 0 10px; padding: 0; list-style: none; }
li { display: grid; grid-template-columns: auto 1fr auto; align-items: center; gap: 10px; margin: 0; line-height: 1.2; }
li :global(svg) { width: 20px; height: 20px; }
span { display: grid; color: var(--foreground); }
b { font-weight: 600; }
small { color: var(--faint); }
.shelter { color: #ffe2a8; }
.reversal { color: var(--reversed); }
.causeway { color: #d6ccff; }
.orders { color: var(--picked-out); }
.row { --gap: 4px; }
