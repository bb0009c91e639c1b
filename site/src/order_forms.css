.order-form { padding-top: 8px; scroll-margin: 20px; border-top: 1px solid var(--rule); }
.choosing { display: grid; grid-template-columns: 4.9rem minmax(0, 1fr) auto; align-items: center; gap: 6px; }
button { padding-inline: 8px; min-width: 3.4rem; }
.lifting { display: grid; grid-template-columns: minmax(0, 1fr) auto; align-items: center; gap: 8px; margin-top: 6px; }
label { white-space: nowrap; }
.standing { border-color: var(--picked-out); }
small { display: block; color: var(--faint); line-height: 1.2; }
p { margin: 0; font-size: 0.88rem; line-height: 1.3; }
.giving p { margin-top: 6px; }
.neutral { color: var(--faint); }
.good { color: var(--sheltered); }
.bad { color: var(--no-plan); }
