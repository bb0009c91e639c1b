.panel {
  grid-area: panel;
  display: flex;
  flex-direction: column;
  gap: 14px;
  padding: 16px;
  overflow-y: auto;
  background: var(--chrome);
  border-left: 1px solid var(--rule);
}

header { display: flex; align-items: center; justify-content: space-between; gap: 12px; }
h1 { margin: 0; font: italic 600 1.3rem/1.1 Georgia, "DejaVu Serif", serif; }
select { width: auto; flex: none; }

.verdict { margin: 0 0 8px; color: var(--no-plan); line-height: 1.1; }
.verdict strong { font-size: 2.1rem; font-weight: 650; }
.verdict.all-planned { color: var(--sheltered); }

dl { display: grid; grid-template-columns: repeat(3, 1fr); gap: 8px; margin: 0; }
dl div { display: block; padding-top: 4px; border-top: 3px solid var(--tone); }
dt { color: var(--faint); font-size: 0.8rem; }
dd { margin: 0; font-size: 1.15rem; font-weight: 600; line-height: 1.2; }

.key { margin: 0; color: var(--faint); font-size: 0.8rem; }
