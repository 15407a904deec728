// What the player can ask for by a button or a key. Most have both, but Clear has no key, and
// "Let go" has no button.
import widgets/shortcuts
import ./cursor
import ./hands
import ./inspector
import ./referee
import ./workshop

pub table Command | label: Str | keys: Str     | tip: Str {
  go              | "Go"       | "g"           | "Hunt for an order that defeats this board"
  shuffle         | "Shuffle"  | "s"           | "Roll one order at random"
  undo            | "Undo"     | "mod+z"       | "Take back the last change"
  redo            | "Redo"     | "mod+shift+z" | "Make that change again"
  tidy            | "Tidy"     | "t"           | "Slide every seesaw up as far as it can go"
  clear           | "Clear"    | ""            | "Take down every seesaw"
  inspect         | "Inspect"  | "i"           | "Show what each row and each seesaw is worth"
  prune           | "Prune"    | "p"           | "Take down the idle and spare seesaws"
  let_go          | "Let go"   | "escape"      | ""
}

pub live with_keys = Command.all.map(command => shortcuts.Command {
  id: command,
  label: command.label,
  keys: command.keys,
})

pub fn is_available(command: Command) -> Bool {
  match command {
    :undo => workshop.history.can_undo()
    :redo => workshop.history.can_redo()
    :tidy => not workshop.is_tidy
    :clear => not workshop.board.seesaws.is_empty()
    :prune => inspector.can_prune
    :go | :shuffle | :inspect | :let_go => true
  }
}

pub fn run(command: Command) {
  match command {
    :go => referee.go()
    :shuffle => referee.roll_at_random()
    :undo => workshop.undo_change()
    :redo => workshop.redo_change()
    :tidy => workshop.tidy()
    :clear => workshop.clear()
    :inspect => cursor.keep_in_sight(() => inspector.toggle())
    :prune => inspector.prune()
    :let_go => hands.let_go()
  }
}
