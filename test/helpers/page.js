// This runs in the page, before the game does. It stops the page's frames, so that a script can
// give them ten to a second, as the Stet tests do.
const waiting = new Map()
let now = 0, lastRequest = 0

window.requestAnimationFrame = callback => (waiting.set(++lastRequest, callback), lastRequest)
window.cancelAnimationFrame = request => waiting.delete(request)
Date.now = () => Date.UTC(2054, 4, 15, 12) // Today is about No. 9,997, which is as wide as any.

const all = (selector, within = document) => [...within.querySelectorAll(selector)]
const texts = selector => all(selector).map(element => element.textContent.trim())
const colorOf = selector => getComputedStyle(all(selector)[0]).color

function loaded() {
  if (document.readyState != "complete") return new Promise(done => addEventListener("load", () => done()))
}

// Lets the page draw what has changed, and skips to the end of any animation.
async function settle() {
  await new Promise(done => {
    const channel = new MessageChannel()
    channel.port1.onmessage = done
    channel.port2.postMessage(null)
  })
  for (const animation of document.getAnimations()) animation.finish()
}

async function play(frames, millisecondsEach = 100) {
  for (let frame = 0; frame < frames; frame++) {
    await settle()
    now += millisecondsEach
    const due = [...waiting.values()]
    waiting.clear()
    for (const callback of due) callback(now)
  }
  await settle()
}

// These are called with each frame that `playUntil` shows.
const watchers = []

// Plays until something shows.
async function playUntil(selector) {
  const watch = () => watchers.forEach(watcher => watcher())
  await settle()
  for (let tenth = 0; !document.querySelector(selector); tenth++) {
    if (tenth == 900) throw new Error(`${selector} never showed`)
    watch()
    await play(1)
  }
  watch()
}

async function middleOf(selector, text) {
  await settle()
  const element = all(selector).find(element => element.textContent.includes(text))
  element.scrollIntoView({ block: "center" })
  const box = element.getBoundingClientRect()
  return { x: box.x + box.width / 2, y: box.y + box.height / 2 }
}

// Each line of text that's drawn inside an element, with its box and its parent.
function wordsIn(element) {
  const walker = document.createTreeWalker(element, NodeFilter.SHOW_TEXT), words = []
  while (walker.nextNode()) {
    const { data: text, parentElement: parent } = walker.currentNode
    if (!text.trim() || parent.closest(".sr-only")) continue
    const range = new Range()
    range.selectNode(walker.currentNode)
    for (const box of range.getClientRects()) if (box.width > 0) words.push({ text, box, parent })
  }
  return words
}
