.finale {
  position: absolute;
  inset: 12px 12px auto;
  display: flex;
  flex-wrap: wrap;
  align-items: center;
  gap: 8px;
  width: fit-content;
  margin: 0 auto;
  padding: 12px 16px;
  border: 1px solid var(--no-plan);
  border-radius: 10px;
  background: #091426ee;
}

.all-safe { border-color: var(--sheltered); }
div { margin-right: 12px; }
h2 { margin: 0; font-size: 1.15rem; }
p { margin: 0; color: var(--faint); }
