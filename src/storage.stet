// Keeps a trek in a folder: trek.json, and in cards/ a loading card for each morning and food.txt.
import codec
import json { Json }
import sha256
import ./card { card, food_card, is_approved_card }
import ./day { DayId }
import ./held_folder { HeldFolder }
import ./plan { Plan }
import ./trek { Flaw, Trek }

// The approvals only count while they and the trek match the `checksum`, so a file that was edited
// by hand has none.
data Saved { trek: Trek, approved_days: List<DayId> = [], checksum: Text = "" }
Saved is Json { is_saved = true }

const food_card_name = "food.txt"

pub data Damaged { reason: LogLine }
pub data OnlyCards {}
pub data OtherTrek {}

pub OtherTrek is Shown {
  fn text(self) -> LogLine { "another trek has been put in this one's folder" }
}

fn digest_of(trek: Trek) -> Text { codec.hex(sha256.sha256(json.encode(Saved { trek }))) }

fn checksum_of(digest: Str, approved_days: [DayId]) -> Text {
  codec.hex(sha256.sha256("{digest} {approved_days.map(id => "{Int(id)}").join(",")}"))
}

// The first release saved just the trek's digest. Such a file keeps its approvals, and gets a whole
// checksum when it's opened.
fn Saved.is_intact(self) -> Bool {
  digest = digest_of(@trek)
  @checksum == checksum_of(digest, @approved_days) or @checksum == digest
}

// The text is JSON for that trek, and for the ids of just its approved days.
spec fn holds(text: [u8], plan: Plan) -> Bool {
  any saved: Saved {
    json.means_as_saved(text, saved)
      and identical(saved.trek, plan.trek)
      and every index, day in plan.trek.days {
        saved.approved_days.has(day.id) == plan.approved[index]
      }
  }
}

pub fn to_json(plan: Plan) -> Text {
  claim holds(result, plan)

  approved_days = plan.approved_days()
  checksum = checksum_of(digest_of(plan.trek), approved_days)
  json.pretty(json.encode(Saved { trek: plan.trek, approved_days, checksum })) + "\n"
}

fn from_json(bytes: [u8]) -> Plan {
  saved = json.decode_saved<Saved>(bytes) catch e { fail Damaged { reason: "{e}" } }
  approved_days = if saved.is_intact() { saved.approved_days } else { [] }
  Plan.new(saved.trek, approved_days) catch Flaw(flaw) { fail Damaged { reason: "{flaw.message}" } }
}

// Just enough of trek.json to tell whose it is. An edit by hand leaves it as it was.
data Stamp { checksum: Text = "" }
Stamp is Json

// Returns none for a file that's damaged. It has to read whatever `from_json` does, which includes
// a file that begins with a byte-order mark.
fn stamp_of(text: [u8]) -> Stamp? {
  json.decode<Stamp>(text) catch _ { none }
}

// Each trek.json that a window has opened or saved.
pub type OwnFiles { stamps: Set<Stamp> }

pub fn OwnFiles.new() -> OwnFiles { OwnFiles { stamps: Set() } }

fn OwnFiles.add(edit self, text: [u8]) {
  @stamps.add(stamp_of(text) else panic("it's a sound trek's text"))
}

fn OwnFiles.is_other_trek(self, text: [u8]) -> Bool {
  stamp_of(text) is some(stamp) and not @stamps.has(stamp)
}

// Returns none if the folder has no trek yet. The trek is always saved before its cards, so cards
// without one may be all that's left of it.
pub fn load(folder: HeldFolder, edit own: OwnFiles) -> Plan? {
  bytes = folder.read("trek.json") else {
    if not saved_card_numbers(folder).is_empty() or folder.list_names("cards").has(food_card_name) {
      fail OnlyCards {}
    }

    return none
  }

  plan = from_json(bytes)
  own.add(bytes)
  plan
}

// A card that says APPROVED is removed before the trek changes under it. The new cards come last,
// since they can be made again from the trek, as they are whenever it's opened.
pub fn save(folder: HeldFolder, edit own: OwnFiles, plan: Plan) {
  cards = List.filled_by(plan.trek.days.size, index => card(plan, index))
  trek_text = to_json(plan)
  if folder.read("trek.json") is some(saved) and own.is_other_trek(saved) { fail OtherTrek {} }

  // Even a save that fails may have replaced the file.
  own.add(trek_text)

  // Trouble with a card mustn't keep the trek from being saved. If it lasts, it's met again below.
  for number in (saved_card_numbers(folder) catch _ { [] }) {
    withdraw_if_changed(folder, "cards/{card_name(number)}", cards.get(number - 1)) catch _ {}
  }

  save_if_changed(folder, "trek.json", trek_text)
  folder.make_folders("cards")
  for index, text in cards {
    save_if_changed(folder, "cards/{card_name(index + 1)}", text)
  }

  for number in saved_card_numbers(folder) {
    if number > cards.size { folder.remove("cards/{card_name(number)}") }
  }

  save_if_changed(folder, "cards/{food_card_name}", food_card(plan))
}

fn saved_card_numbers(folder: HeldFolder) -> List<Int> {
  folder.list_names("cards").filter_map(name => day_number(name))
}

// `text` is what the card should say now, if its day is still there.
fn withdraw_if_changed(folder: HeldFolder, name: Str, text: Str?) {
  saved = (folder.read(name) else return).utf8_lossy()
  if is_approved_card(saved) and saved != text { folder.remove(name) }
}

fn save_if_changed(folder: HeldFolder, name: Str, text: Str) {
  if folder.read(name) is some(saved) and saved == text { return }
  folder.save(name, text)
}

pub fn card_name(day_number: Int) -> Text { "day-{day_number.zero_pad(2)}.txt" }

// Returns none for a file that this program wouldn't have written.
fn day_number(name: Str) -> Int? {
  number = try (try (try name.strip_prefix("day-")).strip_suffix(".txt")).to_int()
  if number > 0 and card_name(number) == name { number } else { none }
}

// What's saved reads back as the same trek, and no day comes back approved that wasn't.
pub proof fn a_plan_reads_back(plan: Plan) {
  claim if from_json(to_json(plan)) returns again { again.trek == plan.trek }
  claim if from_json(to_json(plan)) returns again {
    every index, is_approved in again.approved {
      if is_approved { plan.approved.get(index) == true }
    }
  }
}
