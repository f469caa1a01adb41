// Keeps a trek in a folder: trek.json, and a loading card for each morning in cards/.
import io
import json { Json }
import ./card { card }
import ./day { DayId }
import ./plan { Plan }
import ./trek { Flaw, Trek }

data Saved { trek: Trek, approved_days: List<DayId> = [] }
Saved is Json { is_saved = true }

pub data Damaged { reason: LogLine }

pub fn to_json(plan: Plan) -> Text {
  json.pretty(json.encode(Saved { trek: plan.trek, approved_days: plan.approved_days() })) + "\n"
}

fn from_json(bytes: [u8]) -> Plan {
  saved = json.decode_saved<Saved>(bytes) catch e { fail Damaged { reason: "{e}" } }
  Plan.new(saved.trek, saved.approved_days) catch Flaw(flaw) {
    fail Damaged { reason: "{flaw.message}" }
  }
}

// Returns none if the folder has no trek yet.
pub fn load(folder: Path) -> Plan? {
  from_json(io.read("{folder}/trek.json") catch io.Error { reason: :missing, .. } { return none })
}

// The cards come last, since they can be made again from the trek, as they are whenever it's
// opened.
pub fn save(folder: Path, plan: Plan) {
  save_if_changed("{folder}/trek.json", to_json(plan))
  io.make_folders("{folder}/cards")
  for index in 0..plan.trek.days.size {
    save_if_changed("{folder}/cards/{card_name(index + 1)}", card(plan, index))
  }

  for name in io.list_names("{folder}/cards") {
    if day_number(name) is some(number) and number > plan.trek.days.size {
      io.remove("{folder}/cards/{name}")
    }
  }
}

fn save_if_changed(path: Path, text: Str) {
  if io.exists(path) and io.read(path) == text { return }
  io.save(path, text)
}

pub fn card_name(day_number: Int) -> Text { "day-{day_number.zero_pad(2)}.txt" }

// Returns none for a file that this program wouldn't have written.
fn day_number(name: Str) -> Int? {
  number = try (try (try name.strip_prefix("day-")).strip_suffix(".txt")).to_int()
  if card_name(number) == name { number } else { none }
}
