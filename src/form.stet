// The fields of a form, and how what's typed in them becomes checked values.
import ./units { Grams, Meters, MetersPerHour, Minute, Name }

// The field with that label has one of these chosen.
pub data Condition { label: Text, chosen: List<Size> }

// A field with `choices` has one of those chosen. Any other holds what's typed.
pub data Field {
  label: Text,
  typed: Text = "",
  hint: Text = "",
  choices: List<Text> = [],
  chosen: Size = 0,
  // If it has any of these, the field is only shown while one of them holds.
  only_if: List<Condition> = [],
}

pub data Form { title: Text, fields: List<Field>, error: Text = "" }

pub data Invalid { label: Text, expected: Text }

pub fn Field.choose_next(edit self, step: Int) {
  @chosen = (@chosen + step).floor_mod(@choices.size)
}

pub fn Form.is_shown(self, field: Field) -> Bool {
  field.only_if.is_empty()
    or field.only_if.any(condition => condition.chosen.has(@chosen(condition.label)))
}

fn Form.field(self, label: Str) -> read Field {
  @fields.first_where(field => field.label == label) else panic("the form has no {label}")
}

pub fn Form.chosen(self, label: Str) -> Size { @field(label).chosen }

pub fn Form.choice(self, label: Str) -> Text { @field(label).choices[@chosen(label)] }

pub fn Form.choices(self, label: Str) -> [Text] { @field(label).choices }

pub fn Form.is_blank(self, label: Str) -> Bool { @field(label).typed.is_blank() }

pub fn Form.name(self, label: Str) -> Name {
  units.read_name(@field(label).typed) else fail Invalid { label, expected: "a line of text" }
}

pub fn Form.weight(self, label: Str) -> Grams {
  units.read_weight(@field(label).typed)
    else fail Invalid { label, expected: "kilograms to the gram, like 1.25, or grams, like 350 g" }
}

pub fn Form.distance(self, label: Str) -> Meters {
  units.read_distance(@field(label).typed)
    else fail Invalid { label, expected: "kilometers above 0, like 6.5" }
}

pub fn Form.speed(self, label: Str) -> MetersPerHour {
  units.read_speed(@field(label).typed)
    else fail Invalid { label, expected: "km/h above 0, like 3.5" }
}

pub fn Form.pause(self, label: Str) -> Minute {
  units.read_pause(@field(label).typed)
    else fail Invalid { label, expected: "whole minutes, less than a day" }
}

pub fn Form.clock(self, label: Str) -> Minute {
  units.read_clock(@field(label).typed)
    else fail Invalid { label, expected: "a time of day, like 7:30 or 16:00" }
}
