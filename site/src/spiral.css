.spiral { position: relative; flex: 1; min-width: 0; min-height: 0 }
svg { position: absolute; inset: 0; width: 100%; height: 100% }

.coils { fill: none; stroke-linecap: round; stroke-linejoin: round }
.wire { stroke: #8580e8; stroke-width: 2 }
.light { stroke: var(--pace); stroke-width: 4 }
.back { opacity: 0.45 }
.back .light { stroke-width: 2.5 }

.glow { filter: blur(9px); opacity: 0.85 }
.glow .wire { stroke: #6d5cff; stroke-width: 7 }
.glow .light { stroke-width: 9 }

.rung text { fill: #8a8fbd; font-size: var(--rung-size, 17px) }
.bell { fill: var(--night); stroke: #6f74b3; stroke-width: 1.4; stroke-linecap: round; stroke-linejoin: round }
.reached text { fill: var(--brass); font-weight: 600 }
.reached .when { fill: var(--muted-foreground); font-size: 0.85em; font-weight: 400 }
.reached .bell { fill: var(--brass); stroke: #fff6d8 }

.ripple { fill: none; stroke: var(--brass); stroke-width: 0.6; opacity: 0 }

@media (prefers-reduced-motion: no-preference) {
  .ripple { animation: ripple 1.2s ease-out }
}

@keyframes ripple {
  from { opacity: 1 }
  to { transform: scale(8) }
}

.spark, .core { fill: white }
.halo { fill: white; opacity: 0.14 }
.silent .halo { display: none }
.silent .core { fill: var(--night); stroke: white; stroke-width: 1.5; stroke-dasharray: 3 2.5 }
