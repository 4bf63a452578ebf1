import ./fixtures { sloping_valley }

test "a step that comes at the wrong time does nothing" {
  var app = App.in_valley(1, sloping_valley())
  app.drill()
  before = app
  each(app.dig_well(), app.leave(:next_valley))
  expect app == before
}
