// The text of trek.json: writing it, reading it, and telling whose it is.
import codec
import json { Json }
import sha256
import ./day { DayId }
import ./plan { Plan }
import ./trek { Flaw, Trek }

// The approvals only count while they and the trek match the `checksum`, so a file that was edited
// by hand has none.
data Saved { trek: Trek, approved_days: List<DayId> = [], checksum: Text = "" }
Saved is Json { is_saved = true }

pub data Damaged { reason: LogLine }

fn digest_of(trek: Trek) -> Text { codec.hex(sha256.sha256(json.encode(Saved { trek }))) }

fn checksum_of(digest: Str, approved_days: [DayId]) -> Text {
  codec.hex(sha256.sha256("{digest} {approved_days.map(id => "{Int(id)}").join(",")}"))
}

// The first release saved just the trek's digest. Such a file keeps its approvals, and gets a whole
// checksum when it's opened.
fn Saved.is_intact(self) -> Bool {
  digest = digest_of(@trek)
  @checksum == checksum_of(digest, @approved_days) or @checksum == digest
}

// The text is JSON for that trek, and for the ids of just its approved days.
spec fn holds(text: [u8], plan: Plan) -> Bool {
  any saved: Saved {
    json.means_as_saved(text, saved)
      and identical(saved.trek, plan.trek)
      and every index, day in plan.trek.days {
        saved.approved_days.has(day.id) == plan.approved[index]
      }
  }
}

pub fn to_json(plan: Plan) -> Text {
  claim holds(result, plan)

  approved_days = plan.approved_days()
  checksum = checksum_of(digest_of(plan.trek), approved_days)
  json.pretty(json.encode(Saved { trek: plan.trek, approved_days, checksum })) + "\n"
}

pub fn from_json(bytes: [u8]) -> Plan {
  saved = json.decode_saved<Saved>(bytes) catch e { fail Damaged { reason: "{e}" } }
  approved_days = if saved.is_intact() { saved.approved_days } else { [] }
  Plan.new(saved.trek, approved_days) catch Flaw(flaw) { fail Damaged { reason: "{flaw.message}" } }
}

// Just enough of trek.json to tell whose it is. An edit by hand leaves it as it was.
pub data Stamp { checksum: Text = "" }
Stamp is Json

// Returns none for a file that's damaged. It has to read whatever `from_json` does, which includes
// a file that begins with a byte-order mark.
pub fn stamp_of(text: [u8]) -> Stamp? {
  json.decode<Stamp>(text) catch _ { none }
}

// What's saved reads back as the same trek, and no day comes back approved that wasn't.
pub proof fn a_plan_reads_back(plan: Plan) {
  claim if from_json(to_json(plan)) returns again { again.trek == plan.trek }
  claim if from_json(to_json(plan)) returns again {
    every index, is_approved in again.approved {
      if is_approved { plan.approved.get(index) == true }
    }
  }
}
