@import "stet/look";

@palette { color: #0f8f83 }

:root {
  --ink: #33203a;
  --faded-ink: #6d5a70;
  --paper: #fffaf0;
  --shade: #eadbc6;
  --mint: #7ff0d8;
  --rope: #ffb627;
  --sore: #ff3d63;
  --radius: 12px;
  --font-sans: ui-rounded, "SF Pro Rounded", Nunito, "Trebuchet MS", system-ui, sans-serif;
  --font-heading: var(--font-sans);
}

/* A descent and its report mustn't scroll, so they follow the browser's font size only up to --room,
   which is the largest that fits the screen. That never takes them below the usual 16 px. */
:root:has(.gauges, .report) { font-size: min(1rem, max(16px, var(--room))) }
:root:has(.gauges) { --room: min(100vw / 35.5, 100vh / 20.5) }
:root:has(.report) { --room: min(100vw / 35.5, (100vh - 128px) / 28) }

@media (max-height: 460px) {
  :root:has(.report) { --room: min(100vw / 35.5, 100vh / 20.5) }
}

@media (orientation: portrait) {
  :root:has(.gauges) { --room: 100vw / 20.5 }
  :root:has(.report) { --room: min(100vw / 20.5, 100vh / 41) }
}

main {
  position: fixed;
  inset: 0;
  overflow: clip;
  background: #2f0c26;
  color: var(--ink);
  user-select: none;
  -webkit-user-select: none;
  -webkit-tap-highlight-color: transparent;
}

.stage {
  position: absolute;
  inset: 0;
  width: 100%;
  height: 100%;
  cursor: pointer;
  touch-action: none;
}

dl, dd { margin: 0 }
:is(.gauges, .report) dd { font-size: 1.35rem; font-weight: 800; font-variant-numeric: tabular-nums; white-space: nowrap }
:is(.gauges, .report) dt { color: var(--faded-ink); font-size: 0.72rem; font-weight: 700; letter-spacing: 0.04em }

/* The menu and the report. `wide_shot` in camera.stet leaves this part of the screen for them. */

.clipboard {
  position: absolute;
  top: 50%;
  right: 56%;
  translate: 0 -50%;
  display: grid;
  gap: 0.9rem;
  width: min(28rem, 42%);
  max-height: calc(100% - 1.5rem);
  padding: 1.6rem 1.6rem 0;
  overflow-y: auto;
  border: 3px solid var(--ink);
  border-radius: 22px;
  background: var(--paper);
  box-shadow: 0 8px 0 rgb(0 0 0 / 0.25);
  animation: arrive 0.5s ease-out;
}

@keyframes arrive { from { opacity: 0; transform: translateY(2rem) } }

.clipboard h1 { margin: 0; font-size: clamp(1.6rem, 3.4vw, 2.7rem); font-weight: 900; line-height: 1.05 }
.clipboard h1 small { display: block; color: #0b7a70; font-size: 0.52em; font-weight: 800; line-height: 1.3 }
.clipboard p { margin: 0; font-size: 1rem }

.clipboard footer {
  position: sticky;
  bottom: 0;
  display: flex;
  flex-wrap: wrap;
  gap: 0.7rem;
  padding: 0.4rem 0 1.6rem;
  background: var(--paper);
}

.clipboard footer button {
  flex: 1;
  min-height: 2.7rem;
  border: 2px solid var(--ink);
  background: white;
  box-shadow: 0 3px 0 var(--ink);
  color: var(--ink);
  font-weight: 800;
}

.clipboard footer .go { flex-basis: 100%; min-height: 3.2rem; padding-inline: 0; background: var(--rope); font-size: 1.25rem }
.clipboard footer button:hover { filter: brightness(0.96) }
.clipboard footer button:active { translate: 0 3px; box-shadow: none }

/* When the waiting room scrolls, whatever has the focus stays clear of its footer. */
.patients button, .walk-ins form > * { scroll-margin-bottom: 5.5rem }

.patients { display: grid; gap: 0.15rem }
.patients small { display: block; color: var(--faded-ink); font-size: 0.8rem }
.patients .best { font-size: 1.2rem; text-align: end }

.patients button {
  display: flex;
  flex-wrap: wrap;
  align-items: center;
  justify-content: space-between;
  gap: 0.5rem;
  padding: 0.4rem 0.7rem;
  border: 2px solid transparent;
  border-radius: var(--radius);
  text-align: start;
}

.patients button > :first-child { flex: 1 }
.patients button:hover { background: #f4e8d4 }
.patients [aria-pressed="true"], .patients [aria-pressed="true"]:hover { border-color: var(--ink); background: #c9f8ec }

.walk-ins { display: grid; gap: 0.4rem; padding-top: 0.5rem; border-top: 2px dashed var(--shade) }
.walk-ins header { display: flex; align-items: baseline; justify-content: space-between; gap: 0.5rem }
.walk-ins h2 { margin: 0; color: #0b7a70; font-size: 1rem; font-weight: 800; white-space: nowrap }
.walk-ins small { color: var(--faded-ink); font-size: 0.8rem; line-height: 1.2 }
.walk-ins [role="alert"] { color: #b3123a; font-weight: 700 }
.walk-ins .patients { grid-template-columns: repeat(auto-fill, minmax(max(8.25rem, 34%), 1fr)) }
.walk-ins .patients button { flex-direction: column; align-items: start; gap: 0 }
.walk-ins .best { display: flex; align-items: center; gap: 0.4rem }
.walk-ins form { display: flex; flex-flow: row wrap; gap: 0.4rem }
.walk-ins form > * { margin: 0; border: 2px solid var(--ink); background: white; color: var(--ink) }
.walk-ins form button { flex-grow: 1; padding-inline: 0.6rem; font-weight: 800 }
.walk-ins input { flex: 999 5.75rem; width: 0; font-size: 1rem; user-select: text; -webkit-user-select: text }

.stars, .flinches { display: flex; color: var(--shade) }
.stars span, .flinches span { display: flex }
.stars svg, .flinches svg { width: 1em; height: 1em; fill: currentColor; stroke: #bfae9f; stroke-width: 1.5 }
.stars .earned svg { fill: var(--rope); stroke: var(--ink) }

.report.fresh { pointer-events: none }
.report { text-align: center }
.report .stars { justify-content: center }
.report dd .stars { font-size: 0.8rem }
.verdict { display: flex; align-items: center; justify-content: center; gap: 0.4rem }
.verdict .stars { gap: 0.3rem; font-size: 3.6rem }
.verdict button { flex: 1; min-height: 2.2rem; padding: 0 0.2rem; border: 2px solid var(--ink); background: var(--mint); color: var(--ink); font-size: 0.8rem; font-weight: 800; line-height: 1.1; white-space: normal }
.verdict button:hover { filter: brightness(0.96) }
.report dl { display: flex; justify-content: space-around; padding: 0.7rem 0; border-block: 2px dashed var(--shade) }
.report label { gap: 0; font-size: 0.75rem; line-height: 1.2 }
.report input { height: 1.7rem; min-height: 0; padding: 0 0.4rem; background: white; color: var(--ink); font-size: 0.8rem; text-align: center; user-select: text; -webkit-user-select: text }
.record dt, .record dd { color: #0b7a70 }

/* During a descent. Presses go through these to the canvas, and `close_shot` in camera.stet keeps
   the dentist clear of the gauges. */

.gauges, .prompt, .demonstration {
  position: absolute;
  background: var(--ink);
  color: var(--paper);
  pointer-events: none;
}

.gauges {
  top: 1rem;
  left: 1rem;
  display: grid;
  gap: 0.6rem;
  width: 9.5rem;
  padding: 0.9rem 1rem;
  border: 2px solid #5d4566;
  border-radius: 18px;
}

.gauges dt { color: #cdb8d4 }
.coil { display: block; height: 0.5rem; overflow: hidden; border-radius: 1rem; background: #5d4566 }
.coil span { display: block; height: 100%; background: repeating-linear-gradient(120deg, var(--rope) 0 5px, #b9770e 5px 7px) }
.rope.low dd { color: #ff8fa5 }
.flinches { padding-block: 0.25em; color: #5d4566 }
.flinches .spent svg { fill: var(--sore); stroke: var(--paper) }
.streak { margin-left: 0.4em; padding: 0 0.45em; border-radius: 1em; background: var(--mint); color: var(--ink) }

.prompt, .demonstration {
  bottom: 1.2rem;
  left: 50%;
  translate: -50%;
  margin: 0;
  padding: 0.6rem 1.3rem;
  border: 2px solid var(--ink);
  border-radius: 2rem;
  font-weight: 800;
  white-space: nowrap;
}

.demonstration { bottom: 4.3rem; padding: 0.2rem 0.9rem; background: var(--mint); color: var(--ink) }
.prompt.held { background: var(--rope); color: var(--ink) }

/* This stands just above the X-ray, whose size comes from `paint_insets` in scene.stet. */
.haul {
  --x-ray-unit: clamp(0.6px, 100vmin / 520, 1.9px);
  position: absolute;
  right: 12px;
  bottom: calc(22px + 142 * var(--x-ray-unit));
  flex-direction: column;
  gap: 0.1rem;
  width: max(4.8rem, 100 * var(--x-ray-unit));
  height: 4rem;
  padding: 0;
  border: 2px solid var(--ink);
  border-radius: 18px;
  background: var(--rope);
  color: var(--ink);
  font-size: 1rem;
  font-weight: 800;
  line-height: 1.1;
  touch-action: none;
}

.haul span { display: flex; align-items: center; gap: 0.1rem }
.haul small { color: inherit; font-size: 0.85rem }

/* Even when it's dimmed, it has to be read, and to keep taps from reaching the canvas. */
.haul[aria-disabled="true"] { border-color: #5d4566; background: var(--ink); color: #cdb8d4; opacity: 1; pointer-events: auto }

/* The toolbar, and the help that it opens. */

.toolbar { position: absolute; top: 1rem; right: 1rem; display: flex; gap: 0.4rem }

.toolbar button {
  width: 2.6rem;
  height: 2.6rem;
  border: 2px solid #5d4566;
  border-radius: 50%;
  background: var(--ink);
  color: var(--paper);
}

.toolbar svg { width: 1.25rem; height: 1.25rem }
.toolbar button:hover { background: #5d4566 }

/* The help scrolls, so its words follow the browser's font size all the way, even over a descent. */
.help {
  flex-direction: column;
  width: 27em;
  max-width: calc(100% - 34px);
  max-height: calc(100% - 34px);
  padding: 0;
  border: 3px solid var(--ink);
  border-radius: 22px;
  background: var(--paper);
  color: var(--ink);
  font-size: medium;
}

.help[open] { display: flex }
.help .words { margin: 24px 0 0; padding-inline: 24px; overflow-y: auto; overscroll-behavior: contain }
.help h2 { margin: 0 0 16px; font-size: 1.5em; font-weight: 900; outline: none }
.help ul { display: grid; gap: 0.6rem; padding: 0; list-style: none }
.help dl { margin-top: 16px }
.help button { flex: none; margin: 16px 24px 24px; padding-block: 0.3em }

/* Stet's look has smaller words where there's a mouse, but sizes them by rem. */
.help :is(ul, dl, button) { font-size: 0.875em }

@media (pointer: coarse) {
  .help :is(ul, dl, button) { font-size: 1em }
}

@media (orientation: portrait), (max-height: 560px) {
  .clipboard { gap: 0.5rem; padding: 1rem 1rem 0 }
  .clipboard p { font-size: 0.88rem }
  .clipboard footer { padding-bottom: 1rem }
  .patients button { padding-block: 0.25rem }
  .patients button:not([aria-pressed="true"]) small { display: none }
  .verdict .stars { font-size: 2.4rem }
  .gauges dd { font-size: 1.05rem }
}

@media (orientation: portrait) {
  .clipboard { inset: auto 50% 1rem auto; translate: 50%; width: min(30rem, 100% - 1.5rem) }
  .report { max-height: max(58%, 100% - 14rem) }

  .gauges {
    inset: 0.5rem 0.5rem auto;
    grid-template-columns: 1.1fr 1fr 1fr 1.1fr;
    width: auto;
    padding: 0.45rem 0.8rem 0.6rem;
  }

  .toolbar { top: 0.5rem; right: 0.5rem; flex-direction: column }
  .gauges ~ .toolbar { top: 5.4rem; flex-direction: row }
  .prompt { width: max-content; max-width: 50%; padding-inline: 0.9rem; line-height: 1.2; text-align: center; white-space: normal }
}

/* The report's row of figures needs this width, even if it then covers some of the giant. */
@media (orientation: landscape) {
  .report {
    --width: min(clamp(21.5rem, 42%, 28rem), 100% - 1.5rem);
    right: min(56%, 100% - var(--width) - 0.75rem);
    width: var(--width);
  }
}

/* The waiting room shows every patient and the walk-ins at once, even if it covers some of the giant.
   It stops short of the toolbar. */
@media (orientation: landscape) {
  .menu {
    --width: min(clamp(20.5rem, 42%, 28rem), 100% - 7.75rem);
    right: min(56%, 100% - var(--width) - 0.75rem);
    width: var(--width);
  }
}

@media (orientation: portrait) {
  .menu { max-height: calc(100% - 7.5rem) }
}

@media (max-height: 790px), (max-width: 1000px) and (max-height: 860px) {
  .menu { gap: 0.4rem; padding: 0.8rem 1rem 0 }
  .menu h1 { font-size: 1.6rem }
  .menu p { font-size: 0.88rem }
  .menu footer { padding: 0.1rem 0 0.9rem }
  .menu .patients button { padding-block: 0.15rem }
}

@media (max-height: 640px), (max-width: 1000px) and (max-height: 790px) {
  .menu { padding-inline: 0.7rem }
  .menu h1 { font-size: 1.25rem }
  .menu h1 small { display: inline; font-size: 0.75em }
  .menu footer .go { min-height: 2.6rem }

  /* There are two columns, or one if large text needs the width. */
  .menu .patients { grid-template-columns: repeat(auto-fill, minmax(max(7rem, 34%), 1fr)); gap: 0 }
  .menu .patients button { flex-direction: column; align-items: start; gap: 0; padding-inline: 0.3rem; font-size: 0.8rem; line-height: 1.2 }
  .menu .patients b + small { display: none }
  .menu .best { display: flex; align-items: center; gap: 0.3rem; font-size: 1rem }
  .menu .best small { line-height: 1 }
  .walk-ins { gap: 0.25rem; padding-top: 0.25rem }
  .walk-ins h2 { font-size: 0.88rem }
  .walk-ins form button { padding-inline: 0.35rem; font-size: 0.8rem }
  .walk-ins input { padding-inline: 0.4rem }
  .walk-ins header small, .walk-ins [role="alert"] { font-size: 0.72rem }
}

@media (max-height: 520px), (orientation: portrait) and (max-height: 660px) {
  .menu p { display: none }
}

@media (orientation: landscape) and (max-height: 460px) {
  .menu { --width: min(23rem, 100% - 7.75rem); gap: 0.25rem; max-height: calc(100% - 0.75rem); padding-top: 0.5rem }
  .menu > .patients { grid-template-columns: repeat(auto-fill, minmax(max(6.75rem, 26%), 1fr)) }
  .menu > .patients button { font-size: 0.72rem }
  .menu footer { padding-bottom: 0.7rem }
}

@media (max-width: 900px), (max-height: 460px) {
  .report dd { font-size: 1.05rem }
}

/* On a small phone the report's buttons share one row, or they'd cover its figures. */
@media (max-height: 460px), (orientation: portrait) and (max-height: 660px), (max-width: 350px) {
  .verdict .stars { font-size: 2rem }
  .report dl { padding-block: 0.35rem }
  .report footer { gap: 0.4rem }

  .clipboard.report footer button {
    flex: 1;
    min-height: 2.7rem;
    padding: 0 0.3rem;
    font-size: 0.9rem;
    line-height: 1.1;
    white-space: normal;
  }
}

/* A walk-in's report has more on it, and has to fit wherever a regular's does. */
.walk-in .verdict .stars { font-size: clamp(2rem, min(4vw, 7vh), 3.6rem) }

@media (orientation: portrait), (max-height: 560px) {
  .report.walk-in { gap: 0.35rem; padding-top: 0.6rem }
  .report.walk-in h1 { font-size: 1.6rem }
  .report.walk-in footer { padding-bottom: 0.7rem }
}

@media (orientation: landscape) {
  .report.walk-in { max-height: calc(100% - 0.75rem) }
}

@media (prefers-reduced-motion: reduce) {
  .clipboard { animation: none }
}

/* A contrast theme replaces these colors with its own, so whatever was told by color alone is told
   again here, by shape or in the theme's colors. */
@media (forced-colors: active) {
  .stars, .flinches { color: inherit }
  .stars svg, .flinches svg { fill: none; stroke: currentColor }
  .stars .earned svg, .flinches .spent svg { fill: currentColor; stroke: currentColor }
  .coil { border: 1px solid }
  .coil span { background: CanvasText }
  .haul[aria-disabled="true"] { border: 2px dashed; color: GrayText }

  /* Stet's look exempts a pressed button from the theme, so it and all that's in it need this. */
  :is(.patients, .toolbar) button[aria-pressed="true"],
  :is(.patients, .toolbar) button[aria-pressed="true"]:hover {
    border-color: CanvasText;
    outline-color: CanvasText;
    background: Highlight;
    color: HighlightText;
  }

  .patients [aria-pressed="true"] small { color: inherit }
}
