// Keeps a trek in a folder: trek.json, and in cards/ a loading card for each morning and food.txt.
import codec
import io
import json { Json }
import sha256
import ./card { card, food_card, is_approved_card }
import ./day { DayId }
import ./plan { Plan }
import ./trek { Flaw, Trek }

// The approvals only count while they and the trek match the `checksum`, so a file that was edited
// by hand has none.
data Saved { trek: Trek, approved_days: List<DayId> = [], checksum: Text = "" }
Saved is Json { is_saved = true }

const food_card_name = "food.txt"

pub data Damaged { reason: LogLine }
pub data OnlyCards {}

fn digest_of(trek: Trek) -> Text { codec.hex(sha256.sha256(json.encode(Saved { trek }))) }

fn checksum_of(digest: Str, approved_days: [DayId]) -> Text {
  codec.hex(sha256.sha256("{digest} {approved_days.map(id => "{Int(id)}").join(",")}"))
}

// The first release saved just the trek's digest. Such a file keeps its approvals, and gets a whole
// checksum when it's opened.
fn Saved.is_intact(self) -> Bool {
  digest = digest_of(@trek)
  @checksum == checksum_of(digest, @approved_days) or @checksum == digest
}

// The text is JSON for that trek, and for the ids of just its approved days.
spec fn holds(text: [u8], plan: Plan) -> Bool {
  any saved: Saved {
    json.means_as_saved(text, saved)
      and identical(saved.trek, plan.trek)
      and every index, day in plan.trek.days {
        saved.approved_days.has(day.id) == plan.approved[index]
      }
  }
}

pub fn to_json(plan: Plan) -> Text {
  claim holds(result, plan)

  approved_days = plan.approved_days()
  checksum = checksum_of(digest_of(plan.trek), approved_days)
  json.pretty(json.encode(Saved { trek: plan.trek, approved_days, checksum })) + "\n"
}

fn from_json(bytes: [u8]) -> Plan {
  saved = json.decode_saved<Saved>(bytes) catch e { fail Damaged { reason: "{e}" } }
  approved_days = if saved.is_intact() { saved.approved_days } else { [] }
  Plan.new(saved.trek, approved_days) catch Flaw(flaw) { fail Damaged { reason: "{flaw.message}" } }
}

// Returns none if the folder has no trek yet. The trek is always saved before its cards, so cards
// without one may be all that's left of it.
pub fn load(folder: Path) -> Plan? {
  bytes = io.read("{folder}/trek.json") catch io.Error { reason: :missing, .. } {
    if not saved_card_numbers(folder).is_empty() or io.exists("{folder}/cards/{food_card_name}") {
      fail OnlyCards {}
    }

    return none
  }

  from_json(bytes)
}

// A card that says APPROVED is removed before the trek changes under it. The new cards come last,
// since they can be made again from the trek, as they are whenever it's opened.
pub fn save(folder: Path, plan: Plan) {
  cards = List.filled_by(plan.trek.days.size, index => card(plan, index))

  // Trouble with a card mustn't keep the trek from being saved. If it lasts, it's met again below.
  for number in (saved_card_numbers(folder) catch _ { [] }) {
    withdraw_if_changed("{folder}/cards/{card_name(number)}", cards.get(number - 1)) catch _ {}
  }

  save_if_changed("{folder}/trek.json", to_json(plan))
  io.make_folders("{folder}/cards")
  for index, text in cards {
    save_if_changed("{folder}/cards/{card_name(index + 1)}", text)
  }

  for number in saved_card_numbers(folder) {
    if number > cards.size { io.remove("{folder}/cards/{card_name(number)}") }
  }

  save_if_changed("{folder}/cards/{food_card_name}", food_card(plan))
}

fn saved_card_numbers(folder: Path) -> List<Int> {
  names = io.list_names("{folder}/cards") catch io.Error { reason: :missing, .. } { return [] }
  names.filter_map(name => day_number(name))
}

// `text` is what the card should say now, if its day is still there.
fn withdraw_if_changed(path: Path, text: Str?) {
  saved = io.read(path).utf8_lossy()
  if is_approved_card(saved) and saved != text { io.remove(path) }
}

fn save_if_changed(path: Path, text: Str) {
  if io.exists(path) and io.read(path) == text { return }
  io.save(path, text)
}

pub fn card_name(day_number: Int) -> Text { "day-{day_number.zero_pad(2)}.txt" }

// Returns none for a file that this program wouldn't have written.
fn day_number(name: Str) -> Int? {
  number = try (try (try name.strip_prefix("day-")).strip_suffix(".txt")).to_int()
  if number > 0 and card_name(number) == name { number } else { none }
}

// What's saved reads back as the same trek, and no day comes back approved that wasn't.
pub proof fn a_plan_reads_back(plan: Plan) {
  claim if from_json(to_json(plan)) returns again { again.trek == plan.trek }
  claim if from_json(to_json(plan)) returns again {
    every index, is_approved in again.approved {
      if is_approved { plan.approved.get(index) == true }
    }
  }
}
