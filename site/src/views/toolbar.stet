import icons { Icon }
import widgets/tooltips { Tooltips }
import ../commands { Action }
import ../sound

pub view Toolbar() {
  <div class="toolbar">
    for command in commands.available key command.label {
      // Hauling has a button of its own, where a thumb can reach it.
      if command.id == :haul { continue }
      <button
        class="icon"
        aria-label={command.label}
        aria-pressed={if command.id == :mute { some(sound.is_muted) } else { none }}
        data-tip={command.label}
        data-tip-keys={command.keys.upper_ascii()}
        on.click={commands.run(command.id)}
      >
        match command.id {
          :haul => {}
          :restart => <Icon name={icons.rotate_ccw}/>
          :leave => <Icon name={icons.users}/>
          :help => <Icon name={icons.circle_question_mark}/>
          :mute => <Icon name={if sound.is_muted { icons.volume_x } else { icons.volume_2 }}/>
        }
      </button>
    }
  </div>
  <Tooltips/>
}
