.chart {
  display: grid;
  grid-template-columns: minmax(0, 1fr);
  gap: 0.35rem;
  margin: 0.25rem 0 0;
  padding-left: 4.2rem;
  color: var(--muted-foreground);
  font-size: 0.75rem;
}

.plot { position: relative; height: 6rem }

svg {
  position: absolute;
  inset: 0;
  width: 100%;
  height: 100%;
  overflow: visible;
  pointer-events: none;
}

svg * { vector-effect: non-scaling-stroke }
polyline { fill: none; stroke: var(--chart-1); stroke-width: 1.75; stroke-linejoin: round }
polygon { fill: var(--chart-1); opacity: 0.12 }
.zero { stroke: var(--input); stroke-width: 0.5 }

.limit {
  position: absolute;
  right: calc(100% + 0.5rem);
  line-height: 1;
  font-variant-numeric: tabular-nums;
}

.highest { top: -0.4em }
.lowest { bottom: -0.4em }

.band {
  position: absolute;
  inset-block: 0;
  min-width: 3px;
  background: color-mix(in srgb, var(--tone-mark) 35%, transparent);
}

.band.is-gap {
  background: repeating-linear-gradient(135deg, color-mix(in srgb, var(--tone-mark) 28%, transparent) 0 1px, transparent 1px 7px);
}

.bars { display: grid; grid-template-columns: minmax(0, 1fr); gap: 2px }

.bar {
  grid-column: 1;
  min-width: 4px;
  min-height: 0;
  padding: 0;
  overflow: hidden;
  border-radius: 0.25rem;
  box-shadow: inset -1px 0 var(--background);
  background: var(--accent);
  color: var(--foreground);
  font: 600 0.72rem/1.6 var(--font-sans);
  text-align: center;
  white-space: nowrap;
  cursor: pointer;
}

.bar[aria-pressed=true] { background: var(--primary); color: var(--primary-foreground) }

figcaption { display: flex; justify-content: space-between; margin: 0; font-size: inherit }
