import icons { Drawing, Icon }
import widgets/tooltips { Tooltips }
import ../commands { Action }
import ../sound

// Hauling isn't on the toolbar. It has a button of its own, where a thumb can reach it.
table icon_for(tool: Action, is_muted: Bool) -> Drawing? {
  :haul    | _     => none
  :restart | _     => icons.rotate_ccw
  :leave   | _     => icons.users
  :help    | _     => icons.circle_question_mark
  :mute    | true  => icons.volume_x
  :mute    | false => icons.volume_2
}

pub view Toolbar() {
  <div class="toolbar">
    for command in commands.available key command.label {
      icon = icon_for(command.id, sound.is_muted) else continue
      <button
        class="icon"
        aria-label={command.label}
        aria-pressed={if command.id == :mute { some(sound.is_muted) } else { none }}
        data-tip={command.label}
        data-tip-keys={command.keys.upper_ascii()}
        on.click={commands.run(command.id)}
      >
        <Icon name={icon}/>
      </button>
    }
  </div>
  <Tooltips/>
}
