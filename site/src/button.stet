// The game's one button, which any of several keys and fingers can hold down.

pub type Holder = key(Text) | pointer(Int)

var holders = Set<Holder>()

pub live is_held = not @holders.is_empty()

pub fn press(holder: Holder) { @holders.add(holder) }
pub fn release(holder: Holder) { @holders.swap_remove(holder) }

pub fn is_its_key(event: KeyEvent) -> Bool { event.key is " " | "ArrowDown" }

// A key that's let go in another window is never reported, so leaving this one lets go of them all.
task release_on_leaving {
  loop {
    await Window.wait_for(["blur", "visibilitychange"])
    @holders = Set<Holder>()
  }
}
