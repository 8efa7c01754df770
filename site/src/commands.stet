// What the shortcuts and the toolbar's buttons do.
import widgets/shortcuts { Command, Listener }
import ./game { Phase }
import ./sound

pub type Action = haul | restart | leave | help | mute

pub const all: List<Command<Action>> = [
  Command { id: Action.haul, label: "Haul the rope in", keys: "up" },
  Command { id: Action.restart, label: "Start over", keys: "r" },
  Command { id: Action.leave, label: "Choose a patient", keys: "q" },
  Command { id: Action.help, label: "Pause for help", keys: "p" },
  Command { id: Action.mute, label: "Mute", keys: "m" },
]

pub live available = all.filter(command => applies(command.id, game.phase))

// When it isn't for hauling, ↑ is left to the browser to scroll with.
table applies(chosen: Action, phase: Phase) -> Bool {
  :help or :mute     | _           => true
  :restart or :leave | :reviewing  => true
  _                  | :descending => true
  _                  | _           => false
}

var listener = Listener()

pub fn press_key(event: KeyEvent) {
  if not event.repeat and @listener.press(event, @available) is some(chosen) { run(chosen) }
}

pub fn run(chosen: Action) {
  match chosen {
    :haul => game.haul()
    :restart => game.start(game.patient)
    :leave => game.choose(game.patient)
    :help => game.pause()
    :mute => sound.toggle()
  }
}
