// README.md's example, step by step. If this has to change, so does that.
import test_tabs { css, open_tab, wait }
import ./page_helpers { download, headline, paste_list }

with test_tabs

test "the example gives the verdicts and the coordinates that it shows" {
  set_time_limit(120s)
  tab = open_tab("/")
  for (field, entry) in [("Sheet width", "100"), ("Sheet height", "80"), ("Padding", "0")] {
    tab.type(field, entry)
    tab.press("tab")
  }

  tab.type("Order by", "As listed")
  paste_list(tab, "wall 60x50\npeg 20x25\nfloor 100x30\ndot 5x5\n")
  expect headline(tab) == "floor forced sheet 2"
  expect tab.texts(css(".verdict p"))
    == ["No free rectangle could take it at step 3. The last room for it went to peg at step 2."]

  tab.click("Find a move that saves a sheet")
  wait(1s)
  expect tab.is_visible("Moving peg at step 2 did it.")
  expect headline(tab) == "One sheet holds 4 sprites"
  expect tab.texts(css(".verdict p"))
    == ["Nothing spills. Padding and gaps waste 18.4% of the sheet."]

  expect download(tab, "Coordinates", "coordinates.csv").lines() == [
    "name,sheet,x,y,width,height,rotated,padding",
    "wall,1,0,0,60,50,false,0",
    "peg,1,60,0,20,25,false,0",
    "floor,1,0,50,100,30,false,0",
    "dot,1,80,0,5,5,false,0",
  ]
}
