.order-mark { display: inline-flex; align-items: center; color: var(--picked-out); }
.order-mark :global(svg) { width: 11px; height: 11px; stroke-width: 3; }
