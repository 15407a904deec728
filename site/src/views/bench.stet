import icons { Icon }
import ../commands { Command }
import ../hands
import ../inspector
import ../workshop
import ./figures { CountsKey }
import ./playfield { Playfield }

pub view Bench() {
  <section class="bench" aria-label="Workbench">
    <div class="tools">
      <CommandButton command={:undo} icon={icons.undo_2} class="ghost small"/>
      <CommandButton command={:redo} icon={icons.redo_2} class="ghost small"/>
      <CommandButton command={:tidy} icon={icons.arrow_up_to_line} class="ghost small"/>
      <CommandButton command={:clear} icon={icons.eraser} class="ghost small"/>
      <label data-tip={Command.inspect.tip}>
        <input
          type="checkbox"
          role="switch"
          checked={inspector.is_on}
          on.change={commands.run(:inspect)}
        />
        {Command.inspect.label}
      </label>
    </div>
    <p class="hint" class.refused={workshop.notice is not none} role="status">
      if workshop.notice is some(notice) {
        {notice}
      } else if hands.anchor is some(anchor) {
        "Now pick another peg in row {anchor.row + 1}."
      } else {
        "Join two pegs to hang a seesaw. Tap one to take it down."
      }
    </p>
    if inspector.is_on { <CountsKey/> }
    <Playfield/>
  </section>
}

pub view CommandButton(command: Command, icon: icons.Drawing, ...button) {
  <button
    disabled={not commands.is_available(command)}
    data-tip={command.tip}
    on.click={commands.run(command)}
    ...
  >
    <Icon name={icon}/>
    {command.label}
  </button>
}
