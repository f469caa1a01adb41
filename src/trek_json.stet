// The text of trek.json: writing it, reading it, and telling whose it is.
import codec
import json { Json }
import sha256
import ./day { DayId }
import ./plan { Plan }
import ./trek { Flaw, Trek }

// The approvals only count while they and the trek match the `checksum`, so a file that was edited
// by hand has none.
data Saved { trek: Trek, approved_days: List<DayId> = [], checksum: Text = "" }
Saved is Json { is_saved = true }

// Just enough of trek.json to tell whose it is. An edit by hand leaves it as it was, even one after
// which the trek can't be read.
pub data Stamp { checksum: Text = "" }
Stamp is Json

pub data Damaged { reason: LogLine }

fn digest_of(trek: Trek) -> Text { codec.hex(sha256.sha256(json.encode(Saved { trek }))) }

fn checksum_of(digest: Str, approved_days: [DayId]) -> Text {
  codec.hex(sha256.sha256("{digest} {approved_days.map(id => "{Int(id)}").join(",")}"))
}

// The first release saved just the trek's digest. Such a file keeps its approvals, and gets a whole
// checksum when it's opened.
fn Saved.is_intact(self) -> Bool {
  digest = digest_of(@trek)
  @checksum == checksum_of(digest, @approved_days) or @checksum == digest
}

// The text is JSON for that trek, and for the ids of just its approved days.
spec fn holds(text: [u8], plan: Plan) -> Bool {
  any saved: Saved {
    json.means_as_saved(text, saved)
      and identical(saved.trek, plan.trek)
      and every index, day in plan.trek.days {
        saved.approved_days.has(day.id) == plan.approved[index]
      }
  }
}

pub data Written { text: Text, stamp: Stamp }

pub fn to_json(plan: Plan) -> Written {
  claim holds(result.text, plan)

  approved_days = plan.approved_days()
  checksum = checksum_of(digest_of(plan.trek), approved_days)
  text = json.pretty(json.encode(Saved { trek: plan.trek, approved_days, checksum })) + "\n"
  Written { text, stamp: Stamp { checksum } }
}

pub data Opened { plan: Plan, stamp: Stamp }

pub fn from_json(bytes: [u8]) -> Opened {
  // Whatever opens has a stamp, so a save can't take it for a damaged file and replace it.
  claim if succeeds { stamp_of(bytes) returns stamp and stamp == result.stamp }

  saved = json.decode_saved<Saved>(bytes) catch e { fail Damaged { reason: "{e}" } }
  approved_days = if saved.is_intact() { saved.approved_days } else { [] }
  plan = Plan.new(saved.trek, approved_days) catch Flaw(flaw) {
    fail Damaged { reason: "{flaw.message}" }
  }

  Opened { plan, stamp: stamp_of(bytes) }
}

pub fn stamp_of(bytes: [u8]) -> Stamp {
  json.decode<Stamp>(bytes) catch e { fail Damaged { reason: "{e}" } }
}

// What's saved reads back as the same trek, and no day comes back approved that wasn't.
pub proof fn a_plan_reads_back(plan: Plan) {
  claim if from_json(to_json(plan).text) returns again { again.plan.trek == plan.trek }
  claim if from_json(to_json(plan).text) returns again {
    every index, is_approved in again.plan.approved {
      if is_approved { plan.approved.get(index) == true }
    }
  }
}
