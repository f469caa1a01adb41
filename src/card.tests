import ./sample { carrier_named, item_named, salkantay, walkers }
import ./variations { inside, put }

test "a card has the warnings, each load, the routes and the needs" {
  var trek = salkantay()
  for name in ["Tormenta", "Ana", "Ben"] { trek.remove_carrier(carrier_named(trek, name)) }
  for id in trek.items.keys() {
    if trek.days[0].carrier_of(id) is none { trek.remove_item(id) }
  }

  trek.remove_party(1, walkers)
  put(edit trek, 1, "Lunch stove", inside(trek, "Cook's pack"))
  put(edit trek, 1, "Fruit", :hook(:left_behind))
  var plan = Plan.new(trek)
  plan.approve(1)
  expect card(plan, 1) == """
    Salkantay: loading card for day 2, Over the pass
    APPROVED

    Warnings
      ! Canela is 7.1 kg heavier on the left.

    Canela                                 24.900 kg  limit 40 kg, with Mules
      Left side                            16.000 kg
        [ ] Red pannier                    16.000 kg
          [ ] Kitchen box                   7.700 kg
            [ ] Pots                        3.400 kg
            [ ] Camp stove                  3.100 kg
          [ ] Gas bottle                    6.500 kg
      Right side                            8.900 kg
        [ ] Blue pannier                    8.900 kg
          [ ] Potatoes                      5.000 kg
          [ ] Quinoa                        2.100 kg
      On top                                0.000 kg

    Rosa                                    7.500 kg  limit 12 kg, with Cook
      [ ] Cook's pack                       7.500 kg
        [ ] Lunch stove                     0.900 kg  <- from Kitchen box
        [ ] Soup                            2.400 kg
        [ ] Bread                           1.800 kg
        [ ] Lunch pot                       1.100 kg

    Left behind                             4.500 kg
      [ ] Fruit                             4.500 kg  <- from Blue pannier

    Route for Mules
      08:00        Soraypampa
      11:00        Huayracmachay
      13:15        Chaullay

    Route for Cook
      08:00        Soraypampa
      10:40-14:10  Huayracmachay
      16:10        Chaullay

    Needed today
      Lunch stove at Huayracmachay for Rosa (10:40)
      Potatoes, 2 kg, at Chaullay at 19:00
      Quinoa, 0.9 kg, at Chaullay at 19:00

    """
}

test "a day that isn't approved says so" {
  expect card(Plan.new(salkantay()), 0).lines()[1] == "DRAFT. Don't load by this card."
}
