/* A contrast theme replaces these colors with its own, so whatever was told by color alone is told
   again here, by shape or in the theme's colors. */
@media (forced-colors: active) {
  .stars, .flinches { color: inherit }
  .stars svg, .flinches svg { fill: none; stroke: currentColor }
  .stars .earned svg, .flinches .spent svg { fill: currentColor; stroke: currentColor }
  .coil { border: 1px solid }
  .coil span { background: CanvasText }
  .haul[aria-disabled="true"] { border: 2px dashed; color: GrayText }

  /* Stet's look exempts a pressed button from the theme, so it and all that's in it need this. */
  :is(.patients, .toolbar) button[aria-pressed="true"],
  :is(.patients, .toolbar) button[aria-pressed="true"]:hover {
    border-color: CanvasText;
    outline-color: CanvasText;
    background: Highlight;
    color: HighlightText;
  }

  .patients [aria-pressed="true"] small { color: inherit }
}
