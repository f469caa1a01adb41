// Keeps a trek in a folder: trek.json, and in cards/ a loading card for each morning and food.txt.
// This decides whether and in what order the files are written, and leaves their text to others.
import ./card { card, food_card, is_approved_card }
import ./held_folder { HeldFolder }
import ./plan { Plan }
import ./trek_json { Opened, Stamp, from_json, stamp_of, to_json }

const food_card_name = "food.txt"

pub data OnlyCards {}
pub data OtherTrek {}

pub OtherTrek is Shown {
  fn text(self) -> LogLine { "another trek has been put in this one's folder" }
}

// Each trek.json that a window has opened or saved.
pub type OwnFiles { stamps: Set<Stamp> }

pub fn OwnFiles.new() -> OwnFiles { OwnFiles { stamps: Set() } }

// A file that's too damaged to have a stamp is nobody's.
fn OwnFiles.is_other_trek(self, text: [u8]) -> Bool {
  stamp = stamp_of(text) catch _ { return false }
  not @stamps.has(stamp)
}

// Returns none if the folder has no trek yet. The trek is always saved before its cards, so cards
// without one may be all that's left of it.
pub fn load(folder: HeldFolder, edit own: OwnFiles) -> Plan? {
  bytes = folder.read("trek.json") else {
    if not saved_card_numbers(folder).is_empty() or folder.list_names("cards").has(food_card_name) {
      fail OnlyCards {}
    }

    return none
  }

  Opened { plan, stamp } = take from_json(bytes)
  own.stamps.add(stamp)
  plan
}

// A card that says APPROVED is removed before the trek changes under it. The new cards come last,
// since they can be made again from the trek, as they are whenever it's opened.
pub fn save(folder: HeldFolder, edit own: OwnFiles, plan: Plan) {
  cards = List.filled_by(plan.trek.days.size, index => card(plan, index))
  written = to_json(plan)
  if folder.read("trek.json") is some(saved) and own.is_other_trek(saved) { fail OtherTrek {} }

  // Even a save that fails may have replaced the file.
  own.stamps.add(written.stamp)

  // Trouble with a card mustn't keep the trek from being saved. If it lasts, it's met again below.
  for number in (saved_card_numbers(folder) catch _ { [] }) {
    withdraw_if_changed(folder, "cards/{card_name(number)}", cards.get(number - 1)) catch _ {}
  }

  save_if_changed(folder, "trek.json", written.text)
  folder.make_folders("cards")
  for index, text in cards {
    save_if_changed(folder, "cards/{card_name(index + 1)}", text)
  }

  for number in saved_card_numbers(folder) {
    if number > cards.size { folder.remove("cards/{card_name(number)}") }
  }

  save_if_changed(folder, "cards/{food_card_name}", food_card(plan))
}

fn saved_card_numbers(folder: HeldFolder) -> List<Int> {
  folder.list_names("cards").filter_map(name => day_number(name))
}

// `text` is what the card should say now, if its day is still there.
fn withdraw_if_changed(folder: HeldFolder, name: Str, text: Str?) {
  saved = (folder.read(name) else return).utf8_lossy()
  if is_approved_card(saved) and saved != text { folder.remove(name) }
}

fn save_if_changed(folder: HeldFolder, name: Str, text: Str) {
  if folder.read(name) is some(saved) and saved == text { return }
  folder.save(name, text)
}

pub fn card_name(day_number: Int) -> Text { "day-{day_number.zero_pad(2)}.txt" }

// Returns none for a file that this program wouldn't have written.
fn day_number(name: Str) -> Int? {
  number = try (try (try name.strip_prefix("day-")).strip_suffix(".txt")).to_int()
  if number > 0 and card_name(number) == name { number } else { none }
}
