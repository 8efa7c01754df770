// Reads a screenshot back, since forced colors change what's painted and not what the page says.
let picture

async function readPicture(base64) {
  const bytes = Uint8Array.from(atob(base64), letter => letter.charCodeAt(0))
  const bitmap = await createImageBitmap(new Blob([bytes]))
  picture = new OffscreenCanvas(bitmap.width, bitmap.height).getContext("2d", { willReadFrequently: true })
  picture.drawImage(bitmap, 0, 0)
}

// How bright each pixel of a box is, as WCAG measures it.
function shades({ x, y, width, height }) {
  const { data } = picture.getImageData(...[x, y, width, height].map(Math.ceil))
  const linear = n => (n <= 10 ? n / 255 / 12.92 : ((n / 255 + 0.055) / 1.055) ** 2.4)
  return Array.from({ length: data.length / 4 }, (_, i) =>
    0.2126 * linear(data[4 * i]) + 0.7152 * linear(data[4 * i + 1]) + 0.0722 * linear(data[4 * i + 2]))
}

const shadeAt = (x, y) => shades({ x, y, width: 0.1, height: 0.1 })[0]
const contrast = (a, b) => (Math.max(a, b) + 0.05) / (Math.min(a, b) + 0.05)

function backgroundOf(box) {
  return [...Map.groupBy(shades(box), shade => shade).values()].sort((a, b) => b.length - a.length)[0][0]
}

const strongestContrast = (box, background = backgroundOf(box)) =>
  shades(box).reduce((most, shade) => Math.max(most, contrast(shade, background)), 1)

// Each row of stars or flinches, with ● for a solid one, ○ for a hollow one and ? for any other.
function marks(selector) {
  return all(selector).map(row => all("svg", row).map(icon => {
    const box = icon.getBoundingClientRect()
    const background = shadeAt(box.x + 1, box.y + 1)
    const middle = contrast(shadeAt(box.x + box.width / 2, box.y + box.height / 2), background)
    if (middle >= 3) return "●"
    return middle < 1.05 && strongestContrast(box, background) >= 3 ? "○" : "?"
  }).join(""))
}

// The places, among these buttons, of those whose background stands out from most of the others'.
function standingOut(selector) {
  const backgrounds = all(selector).map(button => backgroundOf(button.getBoundingClientRect()))
  const usual = backgrounds.toSorted((a, b) => a - b)[backgrounds.length >> 1]
  return backgrounds.flatMap((shade, place) => (contrast(shade, usual) >= 3 ? [place] : []))
}

// How many tenths of the Rope gauge's bar are filled.
function barTenths() {
  const box = all(".coil")[0].getBoundingClientRect()
  const background = backgroundOf(all(".gauges")[0].getBoundingClientRect())
  const along = shades({ x: box.x, y: box.y + box.height / 2, width: box.width, height: 0.1 })
  return Math.round(10 * along.filter(shade => contrast(shade, background) >= 3).length / along.length)
}

// The words in view that have less contrast than 4.5 to 1 with what's behind them.
function unreadableWords() {
  const top = all(".help")[0] ?? document.body
  const fields = all("input", top).map(field => {
    const { x, y, width, height } = field.getBoundingClientRect()
    return { text: field.value || field.placeholder, box: new DOMRect(x + 6, y + 6, width - 12, height - 12) }
  })
  return [...wordsIn(top), ...fields].filter(({ box }) => strongestContrast(box) < 4.5).map(({ text }) => text)
}

// The rows of stars or flinches that aren't painted as their label says, as in "1 of 3 stars".
function falseMarks() {
  const rows = ":is(.stars, .flinches)"
  const painted = marks(rows)
  return all(rows).flatMap(({ ariaLabel }, place) =>
    painted[place] == "●".repeat(parseInt(ariaLabel)).padEnd(3, "○") ? [] : [`${ariaLabel} as ${painted[place]}`])
}

// The toolbar's buttons whose icons can't be made out.
const faintIcons = () =>
  all(".toolbar svg").filter(icon => strongestContrast(icon.getBoundingClientRect()) < 3).map(icon => icon.parentNode.ariaLabel)

const contrastOf = selector => strongestContrast(all(selector)[0].getBoundingClientRect())
const arePressed = selector => all(selector).map(button => button.ariaPressed == "true")
