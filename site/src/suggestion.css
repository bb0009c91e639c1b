.suggestion { pointer-events: auto; }
p { margin: 0 0 8px; color: var(--faint); }
.good { color: var(--sheltered); }
