// A Session runs the view with no terminal.
import ./packing { CarrierId }
import ./trek { Carrier }

test "the screen lists the carriers and their limits" {
  var app = App.new(), session = ui.Session.new((40, 10))
  app.trek.carriers[CarrierId(1)] = Carrier { name: "Ana", kind: :person, limit: 6500 }
  frame = session.render((edit provider) => with ui.View = edit provider { show(edit app) })
  expect frame.text().contains("Ana, up to 6.5 kg")
}
