// What the toolbar's buttons and their keys do.
import widgets/shortcuts { Command, Listener }
import ./game
import ./sound

pub type Action = restart | leave | help | mute

pub const all: List<Command<Action>> = [
  Command { id: Action.restart, label: "Start over", keys: "r" },
  Command { id: Action.leave, label: "Choose a patient", keys: "q" },
  Command { id: Action.help, label: "Pause for help", keys: "p" },
  Command { id: Action.mute, label: "Mute", keys: "m" },
]

pub live available = all.filter(command => game.phase != :choosing or command.id is :help | :mute)

var listener = Listener()

pub fn press_key(event: KeyEvent) {
  if not event.repeat and @listener.press(event, @available) is some(chosen) { run(chosen) }
}

pub fn run(chosen: Action) {
  match chosen {
    :restart => game.start(game.patient)
    :leave => game.choose(game.patient)
    :help => game.pause()
    :mute => sound.toggle()
  }
}
