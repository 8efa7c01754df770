/* The report, which is a clipboard that mustn't scroll. */

/* page.css explains --room. The fullest report is about 28 rem high. The 128 px allow for its
   margins, a title that follows the screen's width, and buttons that wrap on a touch screen. */
:root:has(.report) {
  --room-by-width: 100vw / var(--long-side-rems);
  --room-by-height: (100vh - 128px) / 28;
  --room: min(var(--room-by-width), var(--room-by-height));
}

/* The row of figures needs this width. */
.report { --width: min(clamp(21.5rem, 42%, 28rem), 100% - 1.5rem); text-align: center }
.report.fresh { pointer-events: none }
.report .stars { justify-content: center }
.report dl { display: flex; justify-content: space-around; padding: 0.7rem 0; border-block: 2px dashed var(--shade) }
.report dd .stars { font-size: 0.8rem }
.record dt, .record dd { color: #0b7a70 }

.verdict { display: flex; align-items: center; justify-content: center; gap: 0.4rem }
.verdict .stars { gap: 0.3rem; font-size: 3.6rem }

/* A walk-in's report has two more buttons and perhaps a link, and has to fit wherever a regular's does. */
.walk-in-report { max-height: calc(100% - 0.75rem) }
.walk-in-report .verdict .stars { font-size: clamp(2rem, min(4vw, 7vh), 3.6rem) }
.verdict button { flex: 1; min-height: 2.2rem; padding: 0 0.2rem; border: 2px solid var(--ink); background: var(--mint); color: var(--ink); font-size: 0.8rem; font-weight: 800; line-height: 1.1; white-space: normal }
.verdict button:hover { filter: brightness(0.96) }
.report label { gap: 0; font-size: 0.75rem; line-height: 1.2 }
.report input { height: 1.7rem; min-height: 0; padding: 0 0.4rem; background: white; color: var(--ink); font-size: 0.8rem; text-align: center; user-select: text; -webkit-user-select: text }

/* On an upright screen it needs 41 rem, which is 27 for itself and 14 for the toolbar above it. */
@media (orientation: portrait) {
  :root:has(.report) { --room-by-width: 100vw / var(--short-side-rems); --room-by-height: 100vh / 41 }
  .report { max-height: max(58%, 100% - 14rem) }
}

/* Where the clipboard has less space, the stars are smaller and a walk-in's report is tighter still. */
@media (orientation: portrait), (max-height: 560px) {
  .verdict .stars { font-size: 2.4rem }
  .walk-in-report { gap: 0.35rem; padding-top: 0.6rem }
  .walk-in-report h1 { font-size: 1.6rem }
  .walk-in-report footer { padding-bottom: 0.7rem }
}

/* On a narrow or a low screen, the figures are smaller. */
@media (max-width: 900px), (max-height: 460px) {
  .report dd { font-size: 1.05rem }
}

/* On a small phone, all of the footer's buttons share one row, or they'd cover the figures. */
@media (max-height: 460px), (orientation: portrait) and (max-height: 660px), (max-width: 350px) {
  .verdict .stars { font-size: 2rem }
  .report dl { padding-block: 0.35rem }
  .report footer { gap: 0.4rem }
  .report footer button { flex: 1; min-height: 2.7rem; padding: 0 0.3rem; font-size: 0.9rem; line-height: 1.1; white-space: normal }
}

/* With all of those savings, it needs no more height than the smallest phone has on its side. */
@media (orientation: landscape) and (max-height: 460px) {
  :root:has(.report) { --room-by-height: 100vh / var(--short-side-rems) }
}
