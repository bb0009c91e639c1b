.hint {
  --width: 236px;
  position: absolute;
  left: clamp(4px, var(--x) + 24px, 100% - var(--width) - 4px);
  width: var(--width);
  padding: 9px 12px;
  translate: 0 24px;
  border: 1px solid #34496b;
  border-radius: 8px;
  background: #091426ee;
  box-shadow: 0 4px 18px #0008;
  font-size: 0.88rem;
  line-height: 1.3;
  pointer-events: none;
}

.leftward { left: clamp(4px, var(--x) - var(--width) - 24px, 100% - var(--width) - 4px); }
.upward { translate: 0 calc(-100% - 24px); }
p { margin: 0; }
.facts, .neutral { color: var(--faint); }
.order { margin-top: 6px; padding-top: 6px; border-top: 1px solid var(--rule); font-weight: 600; }
.good { color: var(--sheltered); }
.bad { color: var(--no-plan); }
