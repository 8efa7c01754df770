// Asks what a player can see, after scrolling, clipping and whatever lies on top.
const boxOf = element => element.getBoundingClientRect()

// Points near a box's corners and its middle. They're set in far enough to miss a rounded corner.
function pointsOf({ left, right, top, bottom, width, height }) {
  const across = Math.min(width, height) / 2, down = Math.min(2, height / 2)
  return [left + across, (left + right) / 2, right - across].flatMap(x =>
    [top + down, (top + bottom) / 2, bottom - down].map(y => ({ x, y })))
}

const showsAt = (element, { x, y }) => element.contains(document.elementFromPoint(x, y))
const whollyShows = (element, box = boxOf(element)) => pointsOf(box).every(point => showsAt(element, point))

// Scrolls whatever can scroll in a card, from 0 for the top to 1 for the end.
function scrollCard(card, share) {
  for (const element of [card, ...all("*", card)]) element.scrollTop = share * (element.scrollHeight - element.clientHeight)
}

// What's wrong with the buttons that should stay in view below a card's words.
async function footFaults(cardSelector, buttonSelector, shares) {
  await settle()
  const card = all(cardSelector)[0], buttons = all(buttonSelector, card), faults = []
  const words = () => wordsIn(card).filter(({ parent }) => !buttons.includes(parent))
  for (const share of shares) {
    scrollCard(card, share)
    if (!buttons.every(button => whollyShows(button))) faults.push(`a button is hidden at ${share}`)
    const line = Math.min(...buttons.map(button => boxOf(button).top))
    const low = words().find(({ box, parent }) => pointsOf(box).some(point => point.y > line && showsAt(parent, point)))
    if (low) faults.push(`"${low.text.trim().slice(0, 20)}" shows beside or beneath the buttons at ${share}`)
  }

  scrollCard(card, 1)
  const last = words().at(-1)
  if (!whollyShows(last.parent, last.box)) faults.push(`"${last.text}" is hidden at the end`)
  scrollCard(card, 0)
  return faults
}
