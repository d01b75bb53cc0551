.chart { margin-inline: 0.5rem; }
.plot { position: relative; display: flex; height: 9.5rem; border-radius: 2px; }
.plot:has(input:focus-visible) { outline: 2px solid var(--primary); outline-offset: 6px; }

.minute {
  flex: 1;
  display: flex;
  align-items: end;
  margin-inline: 0.5px;
  border-radius: 2px;
  background: color-mix(in srgb, var(--late) 13%, transparent);
}

.bar { width: 100%; border-radius: 2px; background: color-mix(in srgb, var(--on-time) 35%, var(--card)); }
.enough .bar { background: color-mix(in srgb, var(--on-time) 85%, var(--card)); }
.chosen { z-index: 1; background: var(--late); outline: 2px solid var(--foreground); }
.chosen .bar { background: var(--amber); }

.target { position: absolute; inset-inline: 0; border-top: 1.5px dashed var(--foreground); }

input {
  position: absolute;
  top: 0;
  left: calc(50% / var(--bars) - 2px);
  z-index: 2;
  width: calc(100% - 100% / var(--bars) + 4px);
  height: 100%;
  margin: 0;
  opacity: 0;
  appearance: none;
  cursor: ew-resize;
  touch-action: pan-y;
}

/* The thumb travels from the middle of the first bar to the middle of the last. */
input::-webkit-slider-thumb { appearance: none; width: 4px; height: 9.5rem; }
input::-moz-range-thumb { width: 4px; height: 9.5rem; }

/* The labels stand under the middles of their bars. */
.under { margin-inline: calc(50% / var(--bars)); }
