test "a weight is in kilograms, unless it says grams" {
  expect read_weight(each("1.25", " 1.25 kg ", "1.250KG", "1250g", "1250 g")) == 1250
  expect read_weight("0") == 0
}

test "a weight that's unclear, negative, too fine or too large is refused" {
  expect read_weight(each("", "kg", "g", "1,25", "-1", "-5g", "0.0001", "1.5g", "2 lb")) is none
  expect read_weight(each("1000000.001", "99999999999999999999", "1e99")) is none
}

test "a weight reads back as it was written" (grams: Grams) {
  expect read_weight(kg(grams)) == grams and read_weight(three_places(grams)) == grams
}

test "weights are written exactly" {
  expect kg(50_000) == "50 kg" and kg(0) == "0 kg" and kg(1_001) == "1.001 kg"
  expect three_places(50) == "0.050"
}

test "distances and speeds are above zero" {
  expect read_distance("6.5 km") == 6500 and read_speed("3 km/h") == 3000
  expect read_distance("0") is none and read_speed("0") is none
}

test "a pause is in minutes" {
  expect read_pause(each("45", "45 min")) == 45
  expect read_pause(each("-1", "1440", "1.5")) is none
}

test "every time of day reads back as it was written" {
  for minute in 0..minutes_per_day { expect read_clock(clock(minute)) == minute }
  expect read_clock("7:05") == 425 and clock(1530) == "01:30+1d"
  expect read_clock(each("24:00", "7:60", "7:5", "7", ":30", "-1:30")) is none
}

test "a name is trimmed, and can't be blank or move the cursor" {
  expect read_name("  Ñusta ") == "Ñusta"
  expect read_name(each("", "   ", "a\nb", "a\tb", "a\x1b[2J")) is none
}
