.hint { width: 216px; font-size: 0.88rem; line-height: 1.3; }
p { margin: 0; }
.facts, .neutral { color: var(--faint); }
.order { margin-top: 6px; padding-top: 6px; border-top: 1px solid var(--rule); font-weight: 600; }
.good { color: var(--sheltered); }
.bad { color: var(--no-plan); }
