# Down the Giant's Molar

A one-button game on a 2D canvas. A tiny dentist hangs from a toothpick on top of a giant's tooth, and has one rope's length in which to clean as many cavities as possible.

**Hold** the mouse, a finger, Space or ↓ to let the rope run. **Let go** to grip it, which turns the fall into a swing. The rope bends around ledges and bumps, and whips the dentist up to the cavities beneath them. A dotted line shows where letting go would take you.

- A cavity is worth 100. Cleaning each within four seconds of the last multiplies that, by up to five.
- A red tender spot makes the giant flinch, which shakes rope loose and ends the streak.
- A descent ends when the tooth is clean, at the third flinch, at the gum, over a cusp, or four seconds after the rope runs out.
- There are five patients. The stars are for half of the cavities, all of them, and all without a flinch. The browser keeps your best from finished descents.
- R starts over, Q goes back to the patients, P pauses for help, and M mutes.

It's written in Stet, whose pages are experimental, and has only been tried in Chromium.

    stet run --watch    # serves the page, and needs Node 22.15 or later
    stet test           # the page's tests need Chromium
    stet prove
    stet release        # writes the site to site/dist

## The rules that it keeps

The rope lives on a grid of whole numbers, a tenth of a millimeter apart. The physics uses floats, and can only propose where the rope's end should go.

| Rule | What's proved |
|-|-|
| The rope never cuts through the tooth. | The rope is in one piece from the anchor to the dentist, and no section of it crosses or touches an edge of the enamel. Nor does the droop that's drawn when it's slack. |
| Its stretched sections never total more than the length paid out. | That holds with each section's length rounded up. No more is paid out than there is, and the physics pays out none unless it's told to let the rope run. |
| It unwraps from ridges in the reverse order that it wrapped. | A move takes off only the newest wraps, and the older ones stay as they were. |
| Each cavity scores once. | No cavity is on the scorecard twice, and the score is the sum of what's on it. |

The first two are checked on every move, and a move that would break one is refused. The proof is that nothing gets around that check. It's also proved that entering a result never lowers a best score or its stars.

The rest is only tested:

- The rope catches on each ridge that it sweeps into, and lets go when the dentist swings back past it. Generated play on the five teeth finds no rope inside the enamel, and no dentist stopped by a refused move.
- Each patient can be given three stars in one descent.
- The carving of the teeth and their edges, the physics, the brush's reach, streaks, stars, flinches, endings and the dotted line.
- The controls, the figures on the page, saving, and a few pixels of the picture.

The tests run the sounds, but nothing checks what they sound like.

## Choices

- The solid tooth is the white enamel. The darker groove is behind the dentist, who swings in front of it.
- A grip starts a swing 1.4 times as fast as the fall. Without that kick, the undersides were almost out of reach.
- The page uses Stet's look, icons, dialog, shortcuts and tooltips. It leaves out toasts, since points are shown on the canvas where they're won.

## The code

It's all in site/src.

- rules/ has no vars or views. Start with rope.stet, then route.stet, dentist.stet and descent.stet. The teeth are in plans.stet, and a change to them or to the physics needs new winning presses in the tests.
- game.stet has the state, and button.stet and commands.stet have the input.
- stage.stet runs the frames, and scene.stet puts each together from the pictures in paint/.
- views/ has what's shown over the canvas.
