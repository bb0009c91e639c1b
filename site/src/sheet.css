.home-sheet {
  --sheet: #101e35;
  flex: none;
  display: grid;
  grid-template-columns: minmax(0, 1fr);
  gap: 8px;
  margin: 0 -6px;
  padding: 10px 12px 12px;
  scroll-margin: 8px;
  border: 1px solid var(--picked-out);
  border-radius: 8px;
  background: var(--sheet);
}

header { display: flex; align-items: start; justify-content: space-between; scroll-margin: 18px; }
h2 { margin: 0; font-size: 1.15rem; }
p { margin: 0; line-height: 1.3; }
hgroup p, .nobody { color: var(--faint); font-size: 0.88rem; }
.reason b { color: var(--no-plan); }

.destinations { margin: 0 4px; font-size: 12px; }
.destinations :global(table) { font-size: inherit; }
.destinations :global(:is(td, th)) { height: auto; padding: 4px 6px; font-size: inherit; white-space: nowrap; }
.destinations :global(:is(td, th):first-child) { text-align: start; }
.destinations :global(:is(div, table, thead, tr, th)) { --row-background: var(--sheet); background-color: var(--sheet); }
