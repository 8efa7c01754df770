/* What's shown during a descent: the gauges, the prompt and Haul. */

/* page.css explains --room. */
:root:has(.gauges) { --room: min(100vw / var(--long-side-rems), 100vh / var(--short-side-rems)) }

/* Presses go through these to the canvas. */
.gauges, .prompt, .demonstration {
  position: absolute;
  background: var(--ink);
  color: var(--paper);
  pointer-events: none;
}

/* `close_shot` in camera.stet keeps the dentist clear of these. */
.gauges {
  top: 1rem;
  left: 1rem;
  display: grid;
  gap: 0.6rem;
  width: 9.5rem;
  padding: 0.9rem 1rem;
  border: 2px solid #5d4566;
  border-radius: 18px;
}

.gauges dt { color: #cdb8d4 }
.coil { display: block; height: 0.5rem; overflow: hidden; border-radius: 1rem; background: #5d4566 }
.coil span { display: block; height: 100%; background: repeating-linear-gradient(120deg, var(--rope) 0 5px, #b9770e 5px 7px) }
.rope.low dd { color: #ff8fa5 }
.flinches { padding-block: 0.25em; color: #5d4566 }
.flinches .spent svg { fill: var(--sore); stroke: var(--paper) }
.streak { margin-left: 0.4em; padding: 0 0.45em; border-radius: 1em; background: var(--mint); color: var(--ink) }

.prompt, .demonstration {
  bottom: 1.2rem;
  left: 50%;
  translate: -50%;
  margin: 0;
  padding: 0.6rem 1.3rem;
  border: 2px solid var(--ink);
  border-radius: 2rem;
  font-weight: 800;
  white-space: nowrap;
}

.demonstration { bottom: 4.3rem; padding: 0.2rem 0.9rem; background: var(--mint); color: var(--ink) }
.prompt.held { background: var(--rope); color: var(--ink) }

/* This stands just above the X-ray, whose size comes from `paint_insets` in scene.stet. */
.haul {
  --x-ray-unit: clamp(0.6px, 100vmin / 520, 1.9px);
  position: absolute;
  right: 12px;
  bottom: calc(22px + 142 * var(--x-ray-unit));
  flex-direction: column;
  gap: 0.1rem;
  width: max(4.8rem, 100 * var(--x-ray-unit));
  height: 4rem;
  padding: 0;
  border: 2px solid var(--ink);
  border-radius: 18px;
  background: var(--rope);
  color: var(--ink);
  font-size: 1rem;
  font-weight: 800;
  line-height: 1.1;
  touch-action: none;
}

.haul span { display: flex; align-items: center; gap: 0.1rem }
.haul small { color: inherit; font-size: 0.85rem }

/* Even when it's dimmed, it has to be read, and to keep taps from reaching the canvas. */
.haul[aria-disabled="true"] { border-color: #5d4566; background: var(--ink); color: #cdb8d4; opacity: 1; pointer-events: auto }

/* On an upright screen, the gauges lie along the top, and the prompt wraps to stay clear of Haul. */
@media (orientation: portrait) {
  :root:has(.gauges) { --room: 100vw / var(--short-side-rems) }

  .gauges {
    inset: 0.5rem 0.5rem auto;
    grid-template-columns: 1.1fr 1fr 1fr 1.1fr;
    width: auto;
    padding: 0.45rem 0.8rem 0.6rem;
  }

  .prompt { width: max-content; max-width: 50%; padding-inline: 0.9rem; line-height: 1.2; text-align: center; white-space: normal }
}

/* There, and on a low screen, the figures are smaller. */
@media (orientation: portrait), (max-height: 560px) {
  .gauges dd { font-size: 1.05rem }
}
