.finale {
  display: flex;
  flex-wrap: wrap;
  align-items: center;
  gap: 8px;
  padding: 12px 16px;
  border: 1px solid var(--no-plan);
}

.all-safe { border-color: var(--sheltered); }
div { flex: 1 1 260px; }
h2 { margin: 0; font-size: 1.15rem; }
p { margin: 0; color: var(--faint); }
