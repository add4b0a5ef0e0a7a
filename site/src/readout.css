.readout { container-type: inline-size; padding: 0.75rem 1rem; border: 1px solid var(--edge); border-radius: var(--radius); background: var(--panel); font-variant-numeric: tabular-nums }
p { margin: 0 }
.moment { display: flex; justify-content: space-between; align-items: center }
.moment > div { min-width: 0 }
.when, .value { overflow: hidden; text-overflow: ellipsis; white-space: nowrap }
.when { min-height: 1lh; color: var(--muted-foreground); font-size: 0.95rem }
.when.long { white-space: normal }
.value { color: var(--voice); font-size: clamp(1.3rem, 13cqi, 2.6rem); font-weight: 600; line-height: 1.15 }
.facts { display: flex; gap: 0 1rem; white-space: nowrap }
.bells { display: flex; align-items: center; gap: 0.35rem; color: var(--brass) }
.ratio { min-height: 1lh; overflow: hidden; text-overflow: ellipsis }
.trend { margin-top: 0.35rem; color: var(--muted-foreground) }
.trend strong { margin-inline-end: 0.25rem; color: var(--pace) }

/* This sits on the readout's edge, so that it pushes nothing off the first screen. */
.averages { width: fit-content; margin: -1.3rem 0 0.2rem -0.4rem; padding: 0 0.4rem; border-radius: 0.3rem; background: var(--secondary); font-size: 0.75rem; line-height: 1.1rem }

.layers { width: 9.25rem; flex: none; fill: var(--voice) }
.layers path { stroke: var(--edge) }
.layers text { fill: var(--muted-foreground); font-size: 10.5px }

/* Room is kept for the longest wording, so that nothing jumps about during a listen. */
@container (max-width: 28rem) {
  .trend { min-height: 2lh }
}

@container (max-width: 18rem) {
  .layers { display: none }
  .facts { flex-direction: column }
}

@container (max-width: 13rem) {
  .when.long { min-height: 2lh }
  .trend { min-height: 4lh }
}
