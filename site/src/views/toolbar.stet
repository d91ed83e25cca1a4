import icons { Icon }
import ../state/commands
import ../state/desk
import ../state/keeping
import ../state/sound

pub view Toolbar() {
  <div class="toolbar">
    <Tool label="Undo" disabled={not desk.history.can_undo()} on.click={commands.run(:undo)}>
      <Icon name={icons.undo_2}/>
    </Tool>
    <Tool label="Redo" disabled={not desk.history.can_redo()} on.click={commands.run(:redo)}>
      <Icon name={icons.redo_2}/>
    </Tool>
    <Tool label="Copy a link" on.click={keeping.copy_link()}><Icon name={icons.link}/></Tool>
    <Tool label="Save a picture" on.click={keeping.download()}><Icon name={icons.download}/></Tool>
    <Tool label="Sound" aria-pressed={sound.is_on} on.click={sound.toggle()}>
      <Icon name={if sound.is_on { icons.volume_2 } else { icons.volume_x }}/>
    </Tool>
    <Tool label="Help" on.click={commands.run(:help)}>
      <Icon name={icons.circle_question_mark}/>
    </Tool>
  </div>
}

view Tool(label: Str, children: view(), ...button) {
  <button class="ghost icon" aria-label={label} data-tip={label} ...>children()</button>
}
