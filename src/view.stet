// What the screen shows, and what each key does.
import extra/term_ui as ui
import ./greenhouse { Greenhouse }

pub fn show(house: Greenhouse) {
  ui.panel(house.name, height: :fill, () => {
    for bed in house.beds { ui.label("{bed.name} needs {bed.target} mol/m²") }
  })

  if ui.is_pressed(:char('q'), help: "quit") { ui.quit() }
  ui.key_help()
}
