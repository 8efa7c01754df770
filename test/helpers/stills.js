// Keeps a copy of the page each time its words change shape, so that a descent can be played once
// and then measured on any number of screens.
const stills = new Map()

function keepStill() {
  const page = all("main")[0]
  stills.set(page.textContent.replace(/\d/g, "0"), page.cloneNode(true))
}

async function filmUntil(selector) {
  await playUntil(selector, () => all(".gauges").length && keepStill())
  keepStill()
}

// What `measure` gives for each still in turn. The game can't be played after this.
function measureStills(measure) {
  return [...stills.values()].flatMap(still => {
    all("main")[0].replaceWith(still)
    for (const animation of document.getAnimations()) animation.finish()
    return measure()
  })
}

const stillFaults = () => [...new Set(measureStills(() => (all(".report").length ? reportFaults() : descentFaults())))]
const stillSizes = () => measureStills(() => wordSizes("main"))

function refuseToCopy() {
  navigator.clipboard.writeText = navigator.clipboard.write = () => Promise.reject(new DOMException("", "NotAllowedError"))
}
