test "the screen shows the geyser and the keys" {
  var app = App.new(1, 1), session = ui.Session.new((80, 24))
  frame = session.render((edit provider) => with ui.View = edit provider { show(edit app) })
  expect frame.text().contains("Abbot") and frame.text().contains("quit")
}
