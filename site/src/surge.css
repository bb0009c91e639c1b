.surge { display: grid; grid-template-columns: auto; justify-items: center; gap: 4px; font-size: 0.8rem; line-height: 1.15; white-space: nowrap; cursor: pointer; }
input { margin: 0; }

.outlook { margin: 0; line-height: 1.3; }
.restart { color: var(--moving); }
