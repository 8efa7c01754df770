/* The colors, the font and the canvas that everything else lies over. */

:root {
  --ink: #33203a;
  --faded-ink: #6d5a70;
  --paper: #fffaf0;
  --shade: #eadbc6;
  --mint: #7ff0d8;
  --rope: #ffb627;
  --sore: #ff3d63;
  --radius: 12px;
  --font-sans: ui-rounded, "SF Pro Rounded", Nunito, "Trebuchet MS", system-ui, sans-serif;
  --font-heading: var(--font-sans);
}

/* A descent and its report mustn't scroll, so they follow the browser's font size only up to --room,
   which is the largest that fits the screen. That never takes them below the usual 16 px.

   Each sets its own --room, by dividing the screen by the rems that it needs. Their tightest layouts
   were made for the smallest phone, 568 by 320 px, so they need its sides as measured in rems of
   16 px. The short side has half a rem to spare. */
:root:has(.gauges, .report) {
  --long-side-rems: 35.5;
  --short-side-rems: 20.5;
  font-size: min(1rem, max(16px, var(--room)));
}

main {
  position: fixed;
  inset: 0;
  overflow: clip;
  background: #2f0c26;
  color: var(--ink);
  user-select: none;
  -webkit-user-select: none;
  -webkit-tap-highlight-color: transparent;
}

.stage {
  position: absolute;
  inset: 0;
  width: 100%;
  height: 100%;
  cursor: pointer;
  touch-action: none;
}
