import test_tabs { TestColor, css, wait }
import ./drawing { Drawing }
import ./hands { census, color_of, draw, open_drawing, open_new_sheet, open_sapling }
import ./labels { make_plate }
import ./sketches { at, through }

with test_tabs

test "the census counts the strokes, their generations and their loops" {
  tab = open_sapling()
  expect census(tab) == ["3 strokes in 3 generations"]

  // This closes a ring of four strokes, and grows from the stem.
  draw(tab, [(0, -200), (150, -200)])
  expect census(tab) == ["4 strokes in 3 generations, with 1 loop opened"]
}

test "there's no census until the egg is placed" {
  tab = open_new_sheet()
  draw(tab, [(0, 0), (0, -200)])
  expect census(tab) == ["It's worked out once there are strokes and an egg."]
  tab.click("Egg")
  draw(tab, [(0, 0)])
  expect census(tab) == ["1 stroke in 1 generation"]
}

test "generations are colored as the key says, and follow the egg when it's moved" {
  (green, orange, purple) = (
    TestColor { r: 79, g: 138, b: 69, a: 255 },
    TestColor { r: 226, g: 146, b: 48, a: 255 },
    TestColor { r: 150, g: 104, b: 190, a: 255 },
  )
  spots = [(0, 150), (80, 0), (150, -60)]
  tab = open_sapling()
  expect spots.map(spot => color_of(tab, spot)) == [green, green, green]
  tab.click("Color by generation")
  expect spots.map(spot => color_of(tab, spot)) == [green, orange, purple]
  expect tab.texts(css(".key li")) == ["1", "2", "3"]
  expect (tab.attribute(css(".key li", text: "2"), "style") else "").contains("226, 146, 48")

  tab.click("Egg")
  draw(tab, [(150, -200)])
  expect spots.map(spot => color_of(tab, spot)) == [purple, orange, green]
}

test "the sixth generation has the first one's color, and its plate has the last of the names" {
  set_time_limit(120s)
  chain = List.filled_by(6, i => through([(0, 400 - 120 * i), (0, 280 - 120 * i)]))
  tab = open_drawing(Drawing { strokes: chain, egg: at(0, 400) })
  expect census(tab) == ["6 strokes in 6 generations"]
  tab.click("Color by generation")
  expect tab.texts(css(".key li")) == ["1", "2", "3", "4", "5"]
  colors = List.filled_by(6, i => color_of(tab, (0, 340 - 120 * i)))
  expect Set.of(colors[..5].map(it => (it.r, it.g, it.b))).size == 5 and colors[5] == colors[0]

  tab.click(make_plate)
  expect tab.name_of(css("#plate")) == "Arbuscula ramosissima, in 6 stages"
  tab.click("Save as PNG")
  wait(1s)
  expect tab.downloads().map(file => file.name) == ["arbuscula-ramosissima-plate.png"]
}

test "an ink changes the paper, and is remembered" {
  tab = open_sapling()
  tab.click("Cyanotype")
  tab.reload()
  expect color_of(tab, (-300, 0)) == TestColor { r: 22, g: 62, b: 112, a: 255 }
  expect tab.attribute("Cyanotype", "aria-pressed") == "true"
}
