// These tests run the real main on a simulated machine.
import file_details
import io
import sim
import extra/tui
import server/scenarios {
  HostProcess, becomes_true, read_file, set_disk_fault, run_command, start_command, write_file,
}

with scenarios

fn on_machine(scene: fn()) { scenarios.run(main, autostart: false, scene) }

fn screen(program: HostProcess) -> Text {
  var pane = tui.Pane.new(80, 24, 0)
  _ = pane.push(program.terminal_output().bytes)
  pane.frame(0).text()
}

// Types the keys, and waits for the screen to show the text.
fn press(program: HostProcess, keys: Str, expected: Str) {
  program.type_text(keys)
  expect becomes_true(2s, () => screen(program).contains(expected))
}

fn launch(arguments: Str) -> HostProcess {
  program = start_command(arguments, has_terminal: true)
  press(program, "", "day 1 of")
  program
}

fn quit(program: HostProcess) {
  program.type_text("q")
  expect program.wait_for_exit(2s) == 0
}

test "a new folder gets a trek and its cards, and opens again" {
  on_machine(() => {
    quit(launch("trip --sample"))
    expect read_file("trip/cards/day-03.txt") is some(card) and card.contains("Down to La Playa")

    again = launch("trip")
    expect screen(again).contains("Salkantay")
    quit(again)
  })
}

test "the sample never replaces a trek" {
  on_machine(() => {
    quit(launch("trip"))
    result = run_command("trip --sample", has_terminal: true)
    expect result.exit_code == 1
    expect read_file("trip/trek.json") is some(saved) and saved.contains("New trek")
  })
}

test "a file that isn't a trek is left alone" {
  on_machine(() => {
    write_file("trip/trek.json", "shopping list")
    result = run_command("trip")
    expect result.exit_code == 1 and result.stderr.contains("doesn't hold a valid trek")
    expect read_file("trip/trek.json") == "shopping list"
  })
}

test "a trek that can't be read isn't taken for a missing one" {
  on_machine(() => {
    write_file("trip/trek.json/notes", "mine")
    result = run_command("trip")
    expect result.exit_code == 1 and result.stderr.contains("can't read the trek")
  })
}

test "a second copy can't open the same trek" {
  on_machine(() => {
    first = launch("trip")
    second = run_command("trip")
    expect second.exit_code == 1 and second.stderr.contains("already open")
    quit(first)
  })
}

test "Ctrl-C isn't a success" {
  on_machine(() => {
    program = launch("trip")
    program.type_text("\x03")
    expect program.wait_for_exit(2s) == 130
  })
}

test "it says so if there's no terminal" {
  on_machine(() => {
    result = run_command("trip")
    expect result.exit_code == 1 and result.stderr.contains("can't use the terminal")
  })
}

test "--help says how large a terminal it needs" {
  on_machine(() => {
    help = run_command("--help").stdout
    expect help.words().list().join(" ").contains("a terminal of at least 80 by 24")
  })
}

fn is_approved_on_disk() -> Bool {
  read_file("trip/cards/day-01.txt") is some(card) and card.contains("APPROVED")
}

test "a change is saved without quitting" {
  on_machine(() => {
    program = launch("trip --sample")
    press(program, "Ay", "APPROVED")
    expect becomes_true(1s, is_approved_on_disk)
    program.signal(:kill)
    _ = program.wait_for_exit(2s)

    again = launch("trip")
    expect screen(again).contains("APPROVED")
    quit(again)
  })
}

test "the last change is saved after SIGTERM, and the terminal is put back" {
  on_machine(() => {
    program = launch("trip --sample")
    press(program, "Ay", "APPROVED")
    program.signal(:term)
    expect program.wait_for_exit(2s) == 143 and is_approved_on_disk()
    expect program.terminal_output().contains("\x1b[?1049l")
  })
}

table Ending | exit_code: Int {
  quit       | 0
  ctrl_c     | 130
  no_input   | 130
  hangup     | 129
  terminated | 143
}

test "a change that's still waiting is saved, however the program is ended" {
  on_machine(() => {
    // The full disk holds the change back until just before the end.
    program = launch("trip --sample")
    set_disk_fault(:full)
    press(program, "Ay", "NOT SAVED")
    set_disk_fault(:ok)
    expect not is_approved_on_disk()

    ending = each(Ending.all)
    match ending {
      :quit => program.type_text("q")
      :ctrl_c => program.type_text("\x03")
      :no_input => program.close_input()
      :hangup => program.signal(:hup)
      :terminated => program.signal(:term)
    }

    expect program.wait_for_exit(2s) == ending.exit_code and is_approved_on_disk()
  })
}

test "an undo is saved like any other change" {
  on_machine(() => {
    program = launch("trip --sample")
    press(program, "Ay", "APPROVED")
    expect becomes_true(1s, is_approved_on_disk)
    press(program, "u", "Undone.")
    expect becomes_true(1s, () => not is_approved_on_disk())
    quit(program)
  })
}

test "opening a trek mends a card that's out of date" {
  on_machine(() => {
    quit(launch("trip --sample"))
    for name in ["day-01.txt", "day-04.txt"] { write_file("trip/cards/{name}", "APPROVED") }
    program = launch("trip")
    expect becomes_true(
      1s,
      () => not is_approved_on_disk() and read_file("trip/cards/day-04.txt") is none,
    )
    quit(program)
  })
}

test "a full disk is reported until a save succeeds" {
  on_machine(() => {
    program = launch("trip --sample")
    set_disk_fault(:full)
    press(program, "Ay", "NOT SAVED")
    set_disk_fault(:ok)
    expect becomes_true(
      1s,
      () => is_approved_on_disk() and not screen(program).contains("NOT SAVED"),
    )
    quit(program)
  })
}

test "a trek that can't be saved is printed at the end" {
  on_machine(() => {
    program = launch("trip --sample")
    set_disk_fault(:full)
    program.type_text("Ayq")
    expect program.wait_for_exit(2s) == 1 and program.terminal_output().contains("approved_days")
  })
}

test "cards that have lost their trek aren't replaced by a new one" {
  on_machine(() => {
    for name in ["day-01.txt", "day-02.txt"] { write_file("trip/cards/{name}", "All that's left") }
    program = start_command("trip", has_terminal: true)
    program.type_text("q")
    exit_code = program.wait_for_exit(2s)
    for name in ["day-01.txt", "day-02.txt"] {
      expect read_file("trip/cards/{name}") == "All that's left"
    }

    expect exit_code == 1
  })
}

test "whatever a folder with no sound trek holds, starting in it changes none of that" {
  on_machine(() => {
    var files = List<Text>()
    for name in [
      "trek.json", "notes.txt", "cards/day-01.txt", "cards/day-07.txt", "cards/food.txt",
      "cards/map.txt",
    ] {
      if each(false, true) { files.push(name) }
    }

    for name in files { write_file("trip/{name}", "mine") }
    program = start_command(each("trip", "trip --sample"), has_terminal: true)
    program.type_text("q")
    is_refused =
      files.any(name => name is "trek.json" | "cards/food.txt" or name.starts_with("cards/day-"))
    exit_code = program.wait_for_exit(2s)
    for name in files { expect read_file("trip/{name}") == "mine" }
    expect exit_code == if is_refused { 1 } else { 0 }
  })
}

// Each file below the folder, and what it holds.
fn files_in(folder: Path) -> List<(Text, Text)> {
  io.walk(folder, _ => true).filter(entry => entry.stat.kind is :file).map(entry => {
    (entry.name, io.read_text(folder.inside(entry.name) else panic("it was listed")))
  })
}

fn is_saved_in(folder: Str, text: Str) -> Bool {
  read_file("{folder}/trek.json") is some(saved) and saved.contains(text)
}

// Leaves it open, with a mule in it.
fn begin_ausangate(folder: Str) -> HostProcess {
  program = launch(folder)
  press(program, "T\t\x15Ausangate\r", "Ausangate")
  press(program, "cPinta\t40\r", "Pinta")
  expect becomes_true(
    1s,
    () => read_file("{folder}/cards/day-01.txt") is some(card)
      and card.contains("Pinta")
      and read_file("{folder}/cards/food.txt") is not none,
  )
  program
}

fn open_sample(folder: Str) -> HostProcess {
  program = launch("{folder} --sample")
  expect becomes_true(1s, () => read_file("{folder}/cards/food.txt") is not none)
  program
}

test "a trek that has taken the folder's name isn't saved over" {
  on_machine(() => {
    first = open_sample("trek")
    io.rename("trek", "trek-old")
    second = begin_ausangate("trek")
    is_open = each(false, true)
    if not is_open { quit(second) }
    theirs = files_in("trek")

    press(first, "T\x15Retitled\r", "NOT SAVED")
    expect files_in("trek") == theirs and not is_saved_in("trek-old", "Retitled")
    if each(false, true) {
      first.type_text("q")
      expect first.wait_for_exit(2s) == 1 and first.terminal_output().contains(`"Retitled"`)
      expect files_in("trek") == theirs
    } else {
      io.rename("trek", "trek-new")
      io.rename("trek-old", "trek")
      expect becomes_true(
        1s,
        () => is_saved_in("trek", "Retitled") and not screen(first).contains("NOT SAVED"),
      )
      quit(first)
      expect files_in("trek-new") == theirs
    }

    if is_open { quit(second) }
  })
}

// What can be in the place of the trek that a window opened.
type Usurper = other_folder | link_to_other | other_files | same_sample | empty_folder

// Ausangate is in the folder "other", and a second sample is in "twin".
fn usurp(usurper: Usurper) {
  if usurper is not :other_files { io.rename("trek", "trek-old") }
  match usurper {
    :other_folder => io.rename("other", "trek")
    :link_to_other => file_details.make_symlink("other", "trek")
    :other_files => for (name, text) in files_in("other") { write_file("trek/{name}", text) }
    :same_sample => io.rename("twin", "trek")
    :empty_folder => io.make_folders("trek")
  }
}

test "whatever takes a trek's place, its window changes none of it, and prints its own" {
  on_machine(() => {
    quit(begin_ausangate("other"))
    quit(open_sample("twin"))
    program = open_sample("trek")
    usurp(each(Usurper.all))
    theirs = files_in("trek/")

    press(program, each("Ay", "X", "DRest\r"), "NOT SAVED")
    program.type_text("q")
    expect program.wait_for_exit(2s) == 1 and program.terminal_output().contains(`"Salkantay"`)
    expect files_in("trek/") == theirs
  })
}

// Some editors begin a file with this.
const byte_order_mark = "\u{feff}"

fn saved_in(folder: Str) -> Text { read_file("{folder}/trek.json") else panic("it was saved") }

test "a trek with a byte-order mark opens, and keeps its approval unless it was edited too" {
  on_machine(() => {
    first = launch("trip --sample")
    press(first, "Ay", "APPROVED")
    quit(first)
    (grams, status, load) = each((1400, "APPROVED", "4.800"), (1500, "DRAFT", "4.900"))
    edited = saved_in("trip").replace(`"grams": 1400`, `"grams": ` + "{grams}")
    write_file("trip/trek.json", byte_order_mark + edited)

    again = launch("trip")
    expect screen(again).contains(status)
    quit(again)
    card = read_file("trip/cards/day-01.txt") else panic("each day has a card")
    expect card.lines()[1].starts_with(status)
    expect card.lines().any(line => line.starts_with("Ana ") and line.contains("{load} kg"))
  })
}

test "another trek's file with a byte-order mark isn't saved over" {
  on_machine(() => {
    quit(begin_ausangate("other"))
    program = open_sample("trek")
    write_file("trek/trek.json", byte_order_mark + saved_in("other"))
    theirs = files_in("trek")

    press(program, "T\x15Retitled\r", "NOT SAVED")
    program.type_text("q")
    expect program.wait_for_exit(2s) == 1 and files_in("trek") == theirs
  })
}

test "a window still saves over its own file once that has a byte-order mark" {
  on_machine(() => {
    program = open_sample("trek")
    write_file("trek/trek.json", byte_order_mark + saved_in("trek"))
    press(program, "T\x15Retitled\r", "Retitled")
    expect becomes_true(1s, () => is_saved_in("trek", "Retitled"))
    quit(program)
  })
}

const most_file_operations = 300

test "nor does it matter at what point of a save the folder's name is taken" {
  run_as_written()
  set_time_limit(120s)
  on_machine(() => {
    other = begin_ausangate("other")
    press(other, "DTwo\rDThree\rA", "APPROVED")
    quit(other)
    theirs = files_in("other")
    program = open_sample("trek")

    operation = each(1..=most_file_operations)
    (_, usurped) = sim.pause_at_file_operation(
      operation,
      1m,
      () => {
        program.type_text("Xq")
        program.wait_for_exit(2m)
      },
      _ => usurp(:other_folder),
    )

    if usurped is not none {
      expect operation < most_file_operations and files_in("trek") == theirs
    }
  })
}
