.chart-span { min-width: 7.5rem; text-align: center; font-variant-numeric: tabular-nums }
.chart header .row { --gap: .25rem }
.chart-scroller {
  display: flex; overflow-x: auto;
  border: 1px solid var(--border); border-radius: var(--radius); background: var(--card);
}

/* The names stay in view while the days scroll. */
.chart-names {
  position: sticky; left: 0; z-index: 4; flex: none; max-width: min(11rem, 30vw); padding-top: 2.5rem;
  border-right: 1px solid var(--border); background: var(--card); font-weight: 600;
}
.chart-names div { display: flex; align-items: center; padding-inline: .75rem; border-top: 1px solid var(--border) }
.chart-names span { overflow: hidden; text-overflow: ellipsis; white-space: nowrap }
.chart-days { flex: 1 0 56rem }

.chart-ruler, .chart-row { display: grid; grid-template-columns: repeat(42, minmax(0, 1fr)) }
.chart-ruler { height: 2.5rem; color: var(--muted-foreground); font-size: .72rem; text-align: center }
.chart-ruler span { display: grid; grid-template-rows: 1fr 1fr; align-items: center; padding-block: 2px }
.chart-ruler b { color: var(--foreground) }
.chart-ruler i { border-radius: .6rem; font-style: normal }
.chart-ruler .today i { background: var(--foreground); color: var(--background); font-weight: 700 }

.chart-plot {
  position: relative;
  background: linear-gradient(to right, var(--border) 1px, transparent 0) -1px 0 / calc(100% / 6) 100%;
}
.chart-past { position: absolute; inset-block: 0; background: color-mix(in srgb, var(--foreground) 5%, transparent) }
.chart-row { position: relative; border-top: 1px solid var(--border) }
.chart-plot svg { position: absolute; inset: 0; z-index: 1; width: 100%; height: 100%; pointer-events: none }
.chart-plot polyline { fill: none; stroke: var(--primary-text); stroke-width: 1.75; opacity: .75; vector-effect: non-scaling-stroke }

.chart-bar {
  position: absolute; height: 18px; padding-inline: .4rem; overflow: hidden; border-radius: 5px;
  background: var(--camp-pale); color: var(--camp-text);
  font-size: .72rem; font-weight: 600; line-height: 18px; text-overflow: ellipsis; white-space: nowrap;
}

.chart-cell { all: unset; position: relative; z-index: 2; border-radius: 6px; cursor: pointer }
.chart-cell:hover { background: color-mix(in srgb, var(--foreground) 10%, transparent) }
.chart-cell:focus-visible { outline: 2px solid var(--ring) }
.chart-cell.is-stop:not(.is-empty) { background: color-mix(in srgb, var(--primary) 22%, transparent) }
.chart-cell::before { position: absolute; top: 9px; left: 50%; translate: -50% -50% }
.is-stop::before, .has-room::before { content: ""; display: block; box-sizing: border-box; border-radius: 50% }
.is-stop::before { width: 14px; height: 14px; border: 2.5px solid var(--primary-text); background: var(--primary-text) }
.is-empty::before { background: var(--card) }
.has-room::before { width: 6px; height: 6px; background: oklch(.62 .13 150) }

.chart-legend { display: flex; flex-wrap: wrap; margin-top: .6rem; gap: .25rem 1.5rem; color: var(--muted-foreground); font-size: .85rem }
.chart-legend span { display: flex; align-items: center; gap: .4rem }
