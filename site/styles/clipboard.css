/* The card that the waiting room and the report are both written on. `wide_shot` in camera.stet
   leaves this part of the screen for it.

   It stands to the giant's left, and each kind of card says what --width it needs there. It takes
   that even if it then covers some of the giant. */
.clipboard {
  position: absolute;
  top: 50%;
  right: min(56%, 100% - var(--width) - 0.75rem);
  translate: 0 -50%;
  display: grid;
  gap: 0.9rem;
  width: var(--width);
  max-height: calc(100% - 1.5rem);
  padding: 1.6rem 1.6rem 0;
  overflow-y: auto;
  border: 3px solid var(--ink);
  border-radius: 22px;
  background: var(--paper);
  box-shadow: 0 8px 0 rgb(0 0 0 / 0.25);
  animation: arrive 0.5s ease-out;
}

@keyframes arrive { from { opacity: 0; transform: translateY(2rem) } }

@media (prefers-reduced-motion: reduce) {
  .clipboard { animation: none }
}

.clipboard h1 { margin: 0; font-size: clamp(1.6rem, 3.4vw, 2.7rem); font-weight: 900; line-height: 1.05 }
.clipboard h1 small { display: block; color: #0b7a70; font-size: 0.52em; font-weight: 800; line-height: 1.3 }
.clipboard p { margin: 0; font-size: 1rem }

.clipboard footer {
  position: sticky;
  bottom: 0;
  display: flex;
  flex-wrap: wrap;
  gap: 0.7rem;
  padding: 0.4rem 0 1.6rem;
  background: var(--paper);
}

.clipboard footer button {
  flex: 1;
  min-height: 2.7rem;
  border: 2px solid var(--ink);
  background: white;
  box-shadow: 0 3px 0 var(--ink);
  color: var(--ink);
  font-weight: 800;
}

/* The main button has a row to itself. With :where, this counts for no more than the rule above. */
.clipboard footer button:where(.go) { flex-basis: 100%; min-height: 3.2rem; padding-inline: 0; background: var(--rope); font-size: 1.25rem }
.clipboard footer button:hover { filter: brightness(0.96) }
.clipboard footer button:active { translate: 0 3px; box-shadow: none }

/* On an upright screen, it stands below the giant. */
@media (orientation: portrait) {
  .clipboard { inset: auto 50% 1rem auto; translate: 50%; width: min(30rem, 100% - 1.5rem) }
}

/* There, and on a low screen, it has less space around its words. */
@media (orientation: portrait), (max-height: 560px) {
  .clipboard { gap: 0.5rem; padding: 1rem 1rem 0 }
  .clipboard p { font-size: 0.88rem }
  .clipboard footer { padding-bottom: 1rem }
}
