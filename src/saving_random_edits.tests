// Runs the real main through random pins, edits by another program and endings, and then looks for
// every pin. These runs are longer than those of saving_every_order.tests, and leave the saves to
// it.
import server/scenarios {
  HostProcess, becomes_true, read_file, remove_file, start_command, wait, write_file,
}
import ./main
import ./screen_helpers { ctrl_c, left, right }

type Column = Int where 0 <= it <= 2

const names: List<Text> = ["p", "p.unsaved", "p.unsaved-2"]
type Name = Int where 0 <= it <= 2

type Step =
  | pin(Column)
  | unpin(Column)
  | pause
  | add_note(Name)
  // As an editor does if it opened the file before the pins were saved.
  | rewrite(Name)
  | remove(Name)

type Ending = quit | ctrl_c | hangup | end_of_input

// `theirs` has what the other program last wrote to each file.
data Scene { program: HostProcess, pins: Set<Int> = Set(), theirs: Map<Text, Text> = Map() }

fn Scene.press_at(self, column: Column, keys: Str) {
  @program.type_text(left.repeat(2) + right.repeat(column) + keys)
  wait(20ms)
}

fn Scene.write(edit self, name: Str, text: Str) {
  write_file(name, text)
  @theirs[name] = text
}

fn Scene.take_step(edit self, number: Int, step: Step) {
  match step {
    :pin(column) => {
      @press_at(column, "\r\r")
      @pins.add(column)
    }
    :unpin(column) => {
      @press_at(column, "u")
      @pins.swap_remove(column)
    }
    :pause => wait(300ms)
    :add_note(name) => @write(names[name], "{read_file(names[name]) else ""}# {number}\n")
    :rewrite(name) => @write(names[name], "# {number}\n")
    :remove(name) => {
      if read_file(names[name]) is not none { remove_file(names[name]) }
      @theirs.swap_remove(names[name])
    }
  }
}

test "whatever is edited and however the run ends, every pin is in a file" (
  steps: [Step; 10],
  ending: Ending,
) with scenarios {
  scenarios.run(main.main, autostart: false, () => {
    write_file("stock", "color w white\ntile d\n copies 3\n size 1 x 1\n glaze tin\n w")
    write_file("panel", "title Hall\nsize 1 x 1\nglaze tin\nlayout\n _ _ _")
    program = start_command("stock panel --pins p", has_piped_output: true, has_terminal: true)
    expect becomes_true(1s, () => program.terminal_output().contains("Hall"))
    var scene = Scene { program }
    for number, step in steps { scene.take_step(number, step) }

    match ending {
      :quit => program.type_text("q")
      :ctrl_c => program.type_text(ctrl_c)
      :hangup => program.signal(:hup)
      :end_of_input => program.close_input()
    }

    exit_code = program.wait_for_exit(2s) else panic("it didn't end")
    for name, text in scene.theirs { expect read_file(name) == text }

    // They're in the pins file, unless the closing message names another.
    message = program.stderr().cut_text("tilegap: the pins are in ").1
    holder = if message is some(rest) { rest.cut(',').0 } else { "p" }
    expect (exit_code == 1) == (holder != "p")
    for column in scene.pins {
      expect (read_file(holder) else "").lines().has("pin {["A", "B", "C"][column]}1 0 d")
    }
  })
}
