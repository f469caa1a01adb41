// muleloads FOLDER
//
// Plans who carries what on a trek. The trek and its loading cards are saved in FOLDER as they
// change.
import cli
import io
import screen_io { ScreenIo }
import terminal
import extra/term_ui as ui
import ./app { App }
import ./held_folder { HeldFolder, MovedAway }
import ./plan { Plan }
import ./sample
import ./storage { OnlyCards, OwnFiles }
import ./styles
import ./trek { Trek }
import ./trek_json { Damaged, to_json }
import ./view

// Plans who carries what on a trek, and keeps the plan and its loading cards in FOLDER. It needs a
// terminal of at least 80 by 24.
data Options {
  folder: cli.File,
  sample: Bool,  // begin a new folder with a sample trek
}

Options is cli.Cli { folder as "FOLDER" }

const save_interval = 250ms

// How long the program has to finish after a signal such as SIGTERM.
const time_to_stop = 5s

type Failure { message: LogLine }

type State { app: App, own: OwnFiles, saved_revision: Int? = none, save_error: Text? = none }

fn open(folder: HeldFolder, edit own: OwnFiles, wants_sample: Bool) -> Plan {
  found = storage.load(folder, edit own) catch e {
    fail Failure {
      message: match e {
        Damaged(damage) => "trek.json doesn't hold a valid trek: {damage.reason}"
        OnlyCards(_) =>
          "that folder has cards but no trek.json, so put it back or move the cards away"
        io.Error(_) | MovedAway(_) => "can't read the trek: {e}"
      },
    }
  }

  if found is not none and wants_sample {
    fail Failure { message: "that folder already has a trek, so leave out --sample" }
  }

  plan = found else (Plan.new(if wants_sample { sample.salkantay() } else { Trek.new() }) catch _ {
    panic("the built-in treks have no flaws")
  })

  plan
}

fn save_changes(folder: HeldFolder, edit state: State) {
  if state.saved_revision == state.app.revision { return }
  storage.save(folder, edit state.own, state.app.plan.value)
  (state.saved_revision, state.save_error) = (state.app.revision, none)
}

// Planning goes on after a failure, which stays on the screen until a later try succeeds.
fn autosave(folder: HeldFolder, edit state: State) {
  if state.saved_revision != state.app.revision and ui.every("save", save_interval) {
    save_changes(folder, edit state) catch e { state.save_error = "{e}" }
  }

  if state.save_error is some(error) { ui.text("NOT SAVED: {error}", style: styles.danger) }
}

fn run(path: Path, wants_sample: Bool) -> ui.Ending {
  folder = HeldFolder.new(path) catch e {
    if e.reason is :busy {
      fail Failure { message: "that trek is already open in another window" }
    }

    fail Failure { message: "can't use the folder: {e}" }
  }

  var own = OwnFiles.new()
  plan = open(folder, edit own, wants_sample)

  // The first save makes a new trek's files, and mends any card that's out of date.
  var state = State { app: App.new(plan), own }
  (ending, received) = terminal.full_screen(time_to_stop, screen => with ScreenIo = screen.io() {
    ui.run(
      edit state,
      ui.Options { uses_alt: false },
      (edit draft, edit provider) => with ui.View = edit provider {
        view.show(edit draft.app)
        autosave(folder, edit draft)
      },
    )
  }) catch e {
    fail Failure { message: "can't use the terminal: {e}" }
  }

  // This takes effect when main returns.
  if received is some(signal) { Signals.exit_with_signal(signal) }

  save_changes(folder, edit state) catch e {
    Console.print(to_json(state.app.plan.value).text)
    fail Failure {
      message: "can't save the trek and its cards, so trek.json is printed above: {e}",
    }
  }

  ending
}

fn main() -> u8 {
  options = cli.read<Options>("muleloads") catch e { return cli.report(e) }
  ending = run(options.folder.path(), options.sample) catch failure {
    return io.report(1, "muleloads: {failure.message}")
  }

  match ending {
    :quit => 0
    :interrupted => 130  // As a shell reports Ctrl-C.
  }
}
