import test_tabs { TestColor }
import ../helpers { color_at, open_on }
import ../rules/reserve { Reserve }

// Shoots are the brightest grass. Raindrops are as bright, but they're blue.
fn is_shoot(color: TestColor) -> Bool { color.g > 205 and color.b < 150 }

test "a pasture of shoots is drawn with shoots, and one of tall grass isn't" with test_tabs {
  tab = open_on(Reserve(1))

  // Pasture 25 has 30 shoots and pasture 22 has 2. Taller blades hide some of them.
  bright = [25, 22].map(place => {
    roots = List.filled_by(60, index => root_of(place, index))
    roots.count(root => is_shoot(color_at(tab, root.plus(0, -2))))
  })

  expect 20 <= bright[0] <= 30 and bright[1] <= 2
}
