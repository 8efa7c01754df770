// Asks what a player can see, after scrolling, clipping and whatever lies on top.
const boxOf = element => element.getBoundingClientRect()

// Points near a box's corners and its middle. They're set in far enough to miss a rounded corner.
function pointsOf({ left, right, top, bottom, width, height }) {
  const across = Math.min(width, height) / 2, down = Math.min(2, height / 2)
  return [left + across, (left + right) / 2, right - across].flatMap(x =>
    [top + down, (top + bottom) / 2, bottom - down].map(y => ({ x, y })))
}

// A title's two lines are so close that their boxes overlap, so it counts as one thing.
const showsAt = (element, { x, y }) => (element.closest("h1") ?? element).contains(document.elementFromPoint(x, y))
const whollyShows = (element, box = boxOf(element)) => pointsOf(box).every(point => showsAt(element, point))

// Scrolls whatever can scroll in a card, from 0 for the top to 1 for the end.
function scrollCard(card, share) {
  for (const element of [card, ...all("*", card)]) element.scrollTop = share * (element.scrollHeight - element.clientHeight)
}

// What's wrong with the buttons that should stay in view below a card's words.
async function footFaults(cardSelector, buttonSelector) {
  await settle()
  const card = all(cardSelector)[0], buttons = all(buttonSelector, card), faults = []
  const words = () => wordsIn(card).filter(({ parent }) => !buttons.includes(parent))
  for (let tenth = 0; tenth <= 10; tenth++) {
    const share = tenth / 10
    scrollCard(card, share)
    if (!buttons.every(button => whollyShows(button))) faults.push(`a button is hidden at ${share}`)
    const line = Math.min(...buttons.map(button => boxOf(button).top))
    const low = words().find(({ box, parent }) => pointsOf(box).some(point => point.y > line && showsAt(parent, point)))
    if (low) faults.push(`"${low.text.trim().slice(0, 20)}" shows beside or beneath the buttons at ${share}`)
  }

  scrollCard(card, 1)
  const last = words().at(-1)
  if (!whollyShows(last.parent, last.box)) faults.push(`"${last.text}" is hidden at the end`)
  scrollCard(card, 0)
  return faults
}

// Both of these allow half a pixel for rounding.
const isAcross = (box, outer) => box.left > outer.left - 0.5 && box.right < outer.right + 0.5
const isInside = (box, outer) => isAcross(box, outer) && box.top > outer.top - 0.5 && box.bottom < outer.bottom + 0.5
const overlap = (a, b) => a.left < b.right && b.left < a.right && a.top < b.bottom && b.top < a.bottom
const nameOf = element => element.ariaLabel ?? (element.className || element.textContent.replace(/\d/g, ""))

// These have to be apart, with their words and icons inside them.
function crowdingFaults(selector, mustBeOnScreen = true) {
  const parts = all(selector), screen = new DOMRect(0, 0, innerWidth, innerHeight), faults = []
  for (const [place, part] of parts.entries()) {
    const box = boxOf(part), contents = [...wordsIn(part).map(word => word.box), ...all("svg", part).map(boxOf)]
    if (mustBeOnScreen && !isInside(box, screen)) faults.push(`${nameOf(part)} runs off the screen`)
    if (!contents.every(inner => isAcross(inner, box))) faults.push(`${nameOf(part)} is too narrow`)
    for (const other of parts.slice(0, place)) {
      if (overlap(box, boxOf(other))) faults.push(`${nameOf(part)} overlaps ${nameOf(other)}`)
    }
  }
  return faults
}

const descentFaults = () => [
  ...crowdingFaults(".gauges, .toolbar button, .prompt, .demonstration, .haul"),
  ...crowdingFaults(".gauges > div"),
]

function reportFaults() {
  const card = all(".report")[0]
  const hidden = all("h1, p, .stars, dt, dd, button", card).filter(part => !whollyShows(part))
  return [
    ...crowdingFaults(".report, .toolbar button"),
    ...crowdingFaults(".report button, .report dl > div, .verdict .stars"),
    ...hidden.map(part => `${nameOf(part)} is hidden`),
    ...(card.scrollHeight > card.clientHeight || card.scrollWidth > card.clientWidth ? ["it scrolls"] : []),
  ]
}

// A card that may scroll up and down has to bring each of its words and controls into view that way.
function reachFaults(selector) {
  const card = all(selector)[0], faults = []
  if ([card, ...all("div", card)].some(part => part.scrollWidth > part.clientWidth)) faults.push("it's too wide")
  const unseen = new Set([...wordsIn(card).keys(), ...all("button, input", card)])
  for (let step = 0; step <= 100 && unseen.size > 0; step++) {
    scrollCard(card, step / 100)
    const words = wordsIn(card)
    for (const thing of unseen) {
      const { parent, box } = words[thing] ?? { parent: thing }
      if (whollyShows(parent, box)) unseen.delete(thing)
    }
  }

  scrollCard(card, 0)
  return [...faults, ...[...unseen].map(thing => `${wordsIn(card)[thing]?.text ?? nameOf(thing)} can't be reached`)]
}

// The font size of each piece of text, including any that this screen hides.
const wordSizes = selector => all(`${selector} *`)
  .filter(part => part.matches("input") || [...part.childNodes].some(node => node.data?.trim()))
  .map(part => parseFloat(getComputedStyle(part).fontSize))
