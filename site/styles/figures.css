/* Labeled figures, and rows of stars or flinches. */

dl, dd { margin: 0 }
:is(.gauges, .report) dd { font-size: 1.35rem; font-weight: 800; font-variant-numeric: tabular-nums; white-space: nowrap }
:is(.gauges, .report) dt { color: var(--faded-ink); font-size: 0.72rem; font-weight: 700; letter-spacing: 0.04em }

.stars, .flinches { display: flex; color: var(--shade) }
.stars span, .flinches span { display: flex }
.stars svg, .flinches svg { width: 1em; height: 1em; fill: currentColor; stroke: #bfae9f; stroke-width: 1.5 }
.stars .earned svg { fill: var(--rope); stroke: var(--ink) }
