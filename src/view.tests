test "the screen lists the beds" {
  var session = ui.Session.new((80, 24))
  frame =
    session.render((edit provider) => with ui.View = edit provider { show(Greenhouse.example()) })
  expect frame.text().contains("Basil needs 12.0 mol/m²")
}
