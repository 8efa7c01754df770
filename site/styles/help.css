/* The help scrolls, so its words follow the browser's font size all the way, even over a descent. */
.help {
  flex-direction: column;
  width: 27em;
  max-width: calc(100% - 34px);
  max-height: calc(100% - 34px);
  padding: 0;
  border: 3px solid var(--ink);
  border-radius: 22px;
  background: var(--paper);
  color: var(--ink);
  font-size: medium;
}

.help[open] { display: flex }
.help .words { margin: 24px 0 0; padding-inline: 24px; overflow-y: auto; overscroll-behavior: contain }
.help h2 { margin: 0 0 16px; font-size: 1.5em; font-weight: 900; outline: none }
.help ul { display: grid; gap: 0.6rem; padding: 0; list-style: none }
.help dl { margin-top: 16px }
.help button { flex: none; margin: 16px 24px 24px; padding-block: 0.3em }

/* Stet's look has smaller words where there's a mouse, but sizes them by rem. */
.help :is(ul, dl, button) { font-size: 0.875em }

@media (pointer: coarse) {
  .help :is(ul, dl, button) { font-size: 1em }
}
