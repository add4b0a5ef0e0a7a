.chart { flex: 1; display: flex; flex-direction: column; min-height: 16rem; padding: 0.6rem 1rem; border: 1px solid var(--edge); border-radius: var(--radius); background: var(--panel) }
.heading { display: flex; flex-wrap: wrap; justify-content: space-between; align-items: center; gap: 0.5rem }
.plot { position: relative; flex: 1; margin: 1.9rem 0 0 3.4rem }
.plot:has(:focus-visible) { outline: 2px solid var(--brass); outline-offset: 4px }
svg, input { position: absolute; inset: 0; width: 100%; height: 100%; margin: 0 }

/* On a layer of its own, a long curve isn't painted again each time the playhead moves. */
svg { overflow: visible; will-change: transform }

/* The slider is invisible, and overhangs by half its thumb so that the playhead meets the pointer. */
input { left: -8px; width: calc(100% + 16px); max-width: none; opacity: 0; cursor: ew-resize }

.gridline { position: absolute; inset-inline: 0; border-top: 1px solid var(--edge) }
.gridline span { position: absolute; right: calc(100% + 0.5rem); translate: 0 -50%; white-space: nowrap }
.gridline, .marks, .ends { color: var(--muted-foreground); font-size: 0.75rem }
.ends { display: flex; justify-content: space-between; gap: 1rem; margin-left: 3.4rem }
.ends :last-child { text-align: end }

/* The marks have a line of their own, since the two ends may fill theirs. */
.times { container-type: inline-size; margin-left: 3.4rem }
.marks { position: relative; height: calc(1lh + 0.4rem) }
.marks span { position: absolute; padding-top: 0.4rem; background: linear-gradient(currentColor 0 0) top / 1px 0.3rem no-repeat; text-align: center; overflow: hidden; text-overflow: ellipsis; white-space: nowrap }
.wide-marks { display: none }

@container (min-width: 25rem) {
  .narrow-marks { display: none }
  .wide-marks { display: block }
}

.line, .dots { fill: none; stroke-linecap: round; stroke-linejoin: round; vector-effect: non-scaling-stroke }
.line { stroke: var(--pace); stroke-width: 2.5 }
.dots { stroke: var(--voice); stroke-width: 5 }
.voice-1 .line { stroke: var(--voice); stroke-width: 1.5; stroke-dasharray: 5 4 }
.silences { fill: var(--voice); opacity: 0.1 }

.now { position: absolute; bottom: calc(100% + 0.4rem); max-width: 100%; padding: 0 0.4rem; border-radius: 0.3rem; background: var(--secondary); font-size: 0.75rem; font-variant-numeric: tabular-nums; overflow: hidden; text-overflow: ellipsis; white-space: nowrap }
.playhead { position: absolute; inset-block: 0; border-left: 1px solid #ffffff80 }
.marker { position: absolute; width: 0.7rem; aspect-ratio: 1; border-radius: 50%; background: var(--voice); box-shadow: 0 0 0.7rem 2px var(--voice); translate: -55% -50% }

@media (max-width: 56rem) {
  .chart { min-height: 20rem }
}
