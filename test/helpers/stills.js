// Keeps a copy of a descent or its report each time its words change shape, so that it can be played
// once and then measured on any number of screens.
const stills = new Map()

watchers.push(() => {
  const page = all("main:has(.gauges, .report:not(.fresh))")[0]
  if (page) stills.set(page.textContent.replace(/\d/g, "0"), page.cloneNode(true))
})

// What `measure` gives for each still in turn. The game can't be played after this.
function measureStills(measure) {
  return [...stills.values()].flatMap(still => {
    all("main")[0].replaceWith(still)
    for (const animation of document.getAnimations()) animation.finish()
    return measure()
  })
}

const stillFaults = () => [...new Set(measureStills(() => (all(".report").length ? reportFaults() : descentFaults())))]
const stillSizes = () => measureStills(() => wordSizes("main"))

function refuseToCopy() {
  navigator.clipboard.writeText = navigator.clipboard.write = () => Promise.reject(new DOMException("", "NotAllowedError"))
}
