.labels { position: absolute; inset: 0; margin: 0; padding: 0; list-style: none; pointer-events: none; }

li {
  position: absolute;
  display: flex;
  gap: 4px;
  margin: 0;
  translate: -50% 0;
  font-size: 11px;
  line-height: 14px;
  white-space: nowrap;
  text-shadow: 0 0 3px #000, 0 0 5px #000, 0 1px 1px #000;
}

/* A label hangs by the middle of its top edge, or by its corner if it's east of its homes. */
li.east { translate: none; }
li.hilltop { flex-direction: column; align-items: center; gap: 0; }
li.hilltop:has(.open) { padding: 0 4px; border-radius: 4px; background: #07121fd0; line-height: 13px; }
li.neighborhood { padding: 0 0 0 4px; border-radius: 4px; background: #07121fb0; }
li.neighborhood:not(:has(small)) { padding-right: 4px; }
b { font-weight: 600; }
small { font-size: 10px; color: #c3cfca; }
.open { color: #9dffc8; }
.stranded { padding: 0 4px; border-radius: 0 4px 4px 0; background: #d92b42; color: white; font-weight: 700; text-shadow: none; }
.picked-out { z-index: 1; outline: 1px solid var(--picked-out); }
.crowded li { gap: 2px; font-size: 10px; }
.crowded .ringed { color: #ffb3ba; }
