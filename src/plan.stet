// A trek that has been checked and weighed, and which of its days are approved.
import ./day { DayId }
import ./morning { Morning, a_load_only_gets_lighter, are_mornings_of, mornings }
import ./packing { CarrierId }
import ./trek { Trek }

// The lists have an item for each day. A Plan's trek can't be edited, so to change it, make a new
// Plan with `changed`.
pub type Plan {
  pub readonly trek: Trek,
  pub readonly mornings: List<Morning>,
  pub readonly approved: List<Bool>,
}
  claim @mornings.size == @trek.days.size and @approved.size == @mornings.size
  claim are_mornings_of(@mornings, @trek) and @trek.packs_everything()
  claim identical(@mornings, mornings(@trek)) and @trek.tells_days_apart()

  // No approved day puts a person or an animal over the limit.
  claim every index, morning in @mornings {
    if @approved.get(index) == true { is_within_limits(morning) }
  }

pub spec fn is_within_limits(morning: Morning) -> Bool {
  every id, carrier in morning.carriers {
    morning.carried(id, morning.start_of(id)) <= carrier.limit
  }
}

// Not at any time after they set off, either.
pub proof fn nobody_is_overloaded(plan: Plan, day: Size, carrier: CarrierId, minute: Int) {
  require day < plan.mornings.size and plan.approved[day] and plan.trek.carriers.has(carrier)
  require minute >= plan.mornings[day].start_of(carrier)

  claim plan.mornings[day].carried(carrier, minute) <= plan.trek.carriers[carrier].limit

  morning = plan.mornings[day]
  a_load_only_gets_lighter(morning, carrier, morning.start_of(carrier), minute)
}

pub fn first_overloaded(morning: Morning) -> CarrierId? {
  claim (result is none) == is_within_limits(morning)

  for id, carrier in morning.carriers {
    if morning.load_of(id) > carrier.limit { return id }
  }

  none
}

// Fails if the trek has a flaw. An approval that comes from a file is checked like any other.
pub fn Plan.new(trek: Trek, approved_days: [DayId] = []) -> Plan {
  claim if succeeds { identical(result.trek, trek) }
  claim if succeeds {
    every index, morning in result.mornings {
      result.approved[index] == (approved_days.has(morning.day.id) and is_within_limits(morning))
    }
  }

  weighed(trek, morning => approved_days.has(morning.day.id))
}

inline fn weighed(trek: Trek, was_approved: fn(Morning) -> Bool) -> Plan {
  trek.check()
  list = mornings(trek)
  var approved = List<Bool>()
  for morning in list {
    approved.push(was_approved(morning) and first_overloaded(morning) is none)
  }

  Plan { trek, mornings: list, approved }
}

// A day stays approved only if it's just as it was, down to the food that earlier days leave it.
pub fn Plan.changed(self, trek: Trek) -> Plan {
  claim if succeeds { identical(result.trek, trek) }
  claim if succeeds {
    every index, morning in result.mornings {
      result.approved[index] == (@was_approved(morning) and is_within_limits(morning))
    }
  }

  weighed(trek, morning => @has_approved(morning))
}

spec fn Plan.was_approved(self, morning: Morning) -> Bool {
  any index, was in @mornings { @approved.get(index) == true and was == morning }
}

fn Plan.has_approved(self, morning: Morning) -> Bool {
  claim result == @was_approved(morning)

  for index, was in @mornings {
    if @approved[index] and was == morning { return true }
  }

  false
}

pub data Overloaded { carrier: CarrierId }

pub fn Plan.approve(edit self, day: Size) {
  require day < @mornings.size

  claim succeeds == is_within_limits((old @mornings)[day])
  claim @approved == if succeeds { (old @approved).with_item_at(day, true) } else { old @approved }
  claim identical(@trek, old @trek) and identical(@mornings, old @mornings)

  if first_overloaded(@mornings[day]) is some(carrier) { fail Overloaded { carrier } }
  @approved[day] = true
}

pub fn Plan.withdraw(edit self, day: Size) {
  require day < @approved.size

  claim @approved == (old @approved).with_item_at(day, false)
  claim identical(@trek, old @trek) and identical(@mornings, old @mornings)

  @approved[day] = false
}

// Approvals are saved, and kept for undo, by their days' ids.
pub fn Plan.approved_days(self) -> List<DayId> {
  claim every index, day in @trek.days { result.has(day.id) == @approved[index] }

  var ids = List<DayId>()
  for index, day in @trek.days {
    if @approved[index] { ids.push(day.id) }
  }

  ids
}

// A plan that's made again from its trek and those ids has the same days approved.
pub proof fn approvals_come_back(plan: Plan) {
  claim if Plan.new(plan.trek, plan.approved_days()) returns again {
    again.approved == plan.approved
  }
}
