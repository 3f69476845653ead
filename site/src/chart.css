.chart {
  --height: 17rem;
  --upward: to top;
  margin-inline: 0;
  break-inside: avoid;
  print-color-adjust: exact;
}
.drawing { position: relative; margin-block: 1.5rem 1rem; padding-left: 2.75rem }
figcaption { font-size: 0.8125rem }

.scale { position: absolute; inset: 0 0 auto 2.75rem; height: var(--height) }
.scale div { position: absolute; inset-inline: 0; border-top: 1px solid var(--border) }
.scale span {
  position: absolute;
  right: calc(100% + 0.5rem);
  translate: 0 -50%;
  font-size: 0.75rem;
  color: var(--muted-foreground);
}

ol { display: grid; grid: auto / auto-flow 1fr; margin: 0; padding: 0; list-style: none }
li { display: flex; flex-direction: column; min-width: 0; margin: 0; text-align: center }
.total { --cause: light-dark(#55605a, #98a39c) }
.name { display: grid; gap: 0.125rem; padding: 0.75rem 0.5rem 0; line-height: 1.3 }

.track { position: relative; order: -1; height: var(--height) }
.bar {
  position: absolute;
  inset: auto 18% var(--low);
  height: max(var(--size), 2px);
  background: var(--cause);
}
.cut-short .total .bar { mask-image: linear-gradient(var(--upward), transparent, black 1.5rem) }
.bar.nothing { background: none }
.amount {
  position: absolute;
  inset: auto auto calc(var(--low) + var(--size) + 3px) 50%;
  translate: -50% 0;
  padding-inline: 0.25rem;
  background: var(--card);
  font-weight: 600;
  font-variant-numeric: tabular-nums;
}

/* This line carries the running total over to the next bar. */
li:not(:last-child) .track::before {
  content: "";
  position: absolute;
  inset: auto -18% var(--end) 18%;
  border-bottom: 1px solid var(--muted-foreground);
}

/* A phone has no room for seven columns, so there the chart lies on its side. */
@media screen and (max-width: 48rem) {
  .chart { --height: 2.5rem; --upward: to right }
  .drawing { margin-top: 0; padding: 0 }
  .scale, .name small { display: none }
  ol { grid: auto-flow / 1fr }
  li { flex-direction: row; align-items: center; padding-right: 4.75rem; text-align: start }
  .name { width: 6rem; padding: 0; font-size: 0.875rem }
  .track { order: 0; flex: 1 }
  .bar { inset: 18% auto 18% var(--low); width: max(var(--size), 2px); height: auto }
  .amount { inset: 50% -4.75rem auto auto; translate: 0 -50%; padding: 0; font-size: 0.875rem }
  li:not(:last-child) .track::before {
    inset: 18% auto -18% var(--end);
    border-left: 1px solid var(--muted-foreground);
  }
}
