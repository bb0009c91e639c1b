.timeline {
  grid-area: timeline;
  display: flex;
  flex-wrap: wrap;
  align-items: center;
  justify-content: space-between;
  gap: 8px 16px;
  padding: 10px 16px;
  background: var(--chrome);
  border-top: 1px solid var(--rule);
}

/* On a phone the clock, the switch and the buttons share a row. */
@media (max-width: 420px) {
  .timeline { column-gap: 6px; }
}

.clock { display: grid; width: 5.4rem; line-height: 1.15; }
.clock time { font-size: 1.6rem; font-weight: 600; }
.clock small { color: var(--water); white-space: nowrap; }
.transport { display: flex; align-items: center; gap: 6px; }

.forecast { flex: 1 1 310px; display: grid; gap: 4px; margin-bottom: -7px; }
.scrubber { position: relative; height: 34px; }
.scrubber svg, .scrubber input { position: absolute; inset: 0; width: 100%; height: 100%; margin: 0; }
.scrubber svg { border-radius: 6px; }
.scrubber rect, .scrubber polygon { fill: var(--tone); }
.scrubber .to-come { fill: var(--chrome); opacity: 0.6; }

/* The slider lies over the chart, and shows only its thumb. */
.scrubber input { appearance: none; padding: 0; border: 0; background: none; cursor: ew-resize; }
.scrubber input::-webkit-slider-runnable-track { height: 100%; background: none; }
.scrubber input::-moz-range-track, .scrubber input::-moz-range-progress { background: none; }
.scrubber input::-webkit-slider-thumb { appearance: none; margin-top: -4px; border: 0; box-shadow: none; width: 4px; height: 42px; border-radius: 2px; background: white; }
.scrubber input::-moz-range-thumb { width: 4px; height: 42px; border: 0; border-radius: 2px; background: white; }
