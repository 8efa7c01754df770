/* The waiting room, which is a clipboard. It shows every patient and the walk-ins at once, and stops
   short of the toolbar. */

.menu { --width: min(clamp(20.5rem, 42%, 28rem), 100% - 7.75rem) }

/* When it scrolls, whatever has the focus stays clear of its footer. */
.patients button, .walk-ins form > * { scroll-margin-bottom: 5.5rem }

.patients { display: grid; gap: 0.15rem }
.patients small { display: block; color: var(--faded-ink); font-size: 0.8rem }
.patients .best { font-size: 1.2rem; text-align: end }

.patients button {
  display: flex;
  flex-wrap: wrap;
  align-items: center;
  justify-content: space-between;
  gap: 0.5rem;
  padding: 0.4rem 0.7rem;
  border: 2px solid transparent;
  border-radius: var(--radius);
  text-align: start;
}

.patients button > :first-child { flex: 1 }
.patients button:hover { background: #f4e8d4 }
.patients [aria-pressed="true"], .patients [aria-pressed="true"]:hover { border-color: var(--ink); background: #c9f8ec }

.walk-ins { display: grid; gap: 0.4rem; padding-top: 0.5rem; border-top: 2px dashed var(--shade) }
.walk-ins header { display: flex; align-items: baseline; justify-content: space-between; gap: 0.5rem }
.walk-ins h2 { margin: 0; color: #0b7a70; font-size: 1rem; font-weight: 800; white-space: nowrap }
.walk-ins small { color: var(--faded-ink); font-size: 0.8rem; line-height: 1.2 }
.walk-ins [role="alert"] { color: #b3123a; font-weight: 700 }
.walk-ins .patients { grid-template-columns: repeat(auto-fill, minmax(max(8.25rem, 34%), 1fr)) }
.walk-ins .patients button { flex-direction: column; align-items: start; gap: 0 }
.walk-ins .best { display: flex; align-items: center; gap: 0.4rem }
.walk-ins form { display: flex; flex-flow: row wrap; gap: 0.4rem }
.walk-ins form > * { margin: 0; border: 2px solid var(--ink); background: white; color: var(--ink) }

/* The field grows 999 times as fast as the buttons, so it takes all the spare width of its row. They
   still fill a row of their own, if large text wraps them onto one. */
.walk-ins input { flex: 999 5.75rem; width: 0; font-size: 1rem; user-select: text; -webkit-user-select: text }
.walk-ins form button { flex-grow: 1; padding-inline: 0.6rem; font-weight: 800 }

/* On an upright screen, the toolbar is above it. */
@media (orientation: portrait) {
  .menu { max-height: calc(100% - 7.5rem) }
}

/* Where the clipboard has less space, only the chosen patient has a complaint and a score. */
@media (orientation: portrait), (max-height: 560px) {
  .patients button { padding-block: 0.25rem }
  .patients button:not([aria-pressed="true"]) small { display: none }
}

/* Without the height for all of it, the spacing is tighter. A narrow card wraps more of its lines, so
   it takes this step and the next sooner. */
@media (max-height: 790px), (max-width: 1000px) and (max-height: 860px) {
  .menu { gap: 0.4rem; padding: 0.8rem 1rem 0 }
  .menu h1 { font-size: 1.6rem }
  .menu p { font-size: 0.88rem }
  .menu footer { padding: 0.1rem 0 0.9rem }
  .menu .patients button { padding-block: 0.15rem }
}

/* On a phone, the complaints go, and there are two columns, or one if large text needs the width. */
@media (max-height: 640px), (max-width: 1000px) and (max-height: 790px) {
  .menu { padding-inline: 0.7rem }
  .menu h1 { font-size: 1.25rem }
  .menu h1 small { display: inline; font-size: 0.75em }
  .menu footer button { min-height: 2.6rem }
  .menu .patients { grid-template-columns: repeat(auto-fill, minmax(max(7rem, 34%), 1fr)); gap: 0 }
  .menu .patients button { flex-direction: column; align-items: start; gap: 0; padding-inline: 0.3rem; font-size: 0.8rem; line-height: 1.2 }
  .menu .patients b + small { display: none }
  .menu .best { display: flex; align-items: center; gap: 0.3rem; font-size: 1rem }
  .menu .best small { line-height: 1 }
  .walk-ins { gap: 0.25rem; padding-top: 0.25rem }
  .walk-ins h2 { font-size: 0.88rem }
  .walk-ins form button { padding-inline: 0.35rem; font-size: 0.8rem }
  .walk-ins input { padding-inline: 0.4rem }
  .walk-ins header small, .walk-ins [role="alert"] { font-size: 0.72rem }
}

/* On a small phone, the opening sentence goes too. */
@media (max-height: 520px), (orientation: portrait) and (max-height: 660px) {
  .menu p { display: none }
}

/* On a phone that's on its side, the card is wider, and the regulars have three columns. */
@media (orientation: landscape) and (max-height: 460px) {
  .menu { --width: min(23rem, 100% - 7.75rem); gap: 0.25rem; max-height: calc(100% - 0.75rem); padding-top: 0.5rem }
  .menu > .patients { grid-template-columns: repeat(auto-fill, minmax(max(6.75rem, 26%), 1fr)) }
  .menu > .patients button { font-size: 0.72rem }
  .menu footer { padding-bottom: 0.7rem }
}
