import test_tabs { BoundingBox, BrowserTab, css, open_tab, wait }
import ./helpers { plan_of, trap, trimmed, yard }
import ./page_helpers { draws, exported_frames, open_project, position, saved_in }
import ./samples { Sample }

with test_tabs

test "each sheet is drawn with its sprites inside their padding" {
  tab = open_project(yard)
  tab.click("Skip to the end")
  expect draws(tab, ".pixels", [(0, 0, 60, 30), (62, 2, 34, 36), (0, 40, 10, 38)])
  expect draws(tab, ".padding", [(0, 0, 60, 30), (60, 0, 38, 40), (0, 40, 10, 38)])
  tab.click("Sheet 2")
  expect draws(tab, ".pixels", [(1, 1, 88, 42)])
  expect tab.texts(css("#drawing .name")) == ["bridge"]
}

test "clicking a sprite rewinds to just before it was placed" {
  tab = open_project(yard)
  tab.click(css(".sprite[data-tip^='crate, 34×36']"))
  expect position(tab) == "Step 2 of 4" and draws(tab, ".pixels", [(0, 0, 60, 30)])
}

test "the thumbnails have only what's placed so far, and a spill's culprit stands out" {
  tab = open_project(yard)
  expect [1, 2].map(sheet => tab.count(css(".thumbnails :nth-child({sheet}) > svg rect"))) == [2, 0]
  expect draws(tab, ".culprit .padding", [(60, 0, 38, 40)])
  tab.click("Skip to the end")
  expect [1, 2].map(sheet => tab.count(css(".thumbnails :nth-child({sheet}) > svg rect"))) == [3, 1]
  expect draws(tab, ".culprit .padding", [])
}

test "only the finished packing shows the cut, and only on its last sheet" {
  set_time_limit(120s)
  tab = open_project(trimmed("a 256x100\nb 20x200"))
  tab.click("Sheet 2")
  expect position(tab) == "Step 2 of 2" and tab.count(css(".stage .cut")) == 0

  tab.click(css(".verdict button", text: "32×256"))
  expect position(tab) == "Finished" and draws(tab, ".shipped", [(0, 0, 32, 256)])
  expect tab.attribute(css("#drawing .cut path"), "d") == "M32 0H256V256H0V256H32Z"
  expect tab.has_text(css("#cut"), "This sheet is cut along the dashed line, to 32×256.")
  expect [1, 2].map(sheet => tab.count(css(".thumbnails > :nth-child({sheet}) .cut"))) == [0, 1]

  tab.click("Sheet 1")
  expect draws(tab, ".shipped", []) and tab.count(css("#cut")) == 0
  tab.click("Trim the last sheet")
  expect tab.count(css(".stage .cut")) == 0
}

const numbers = "#drawing text:not(.name)"

fn middle_of(box: BoundingBox) -> (F64, F64) { (box.x + box.width / 2.0, box.y + box.height / 2.0) }

// This points at whatever is on top there, as a person would.
fn point_at_middle(tab: BrowserTab, box: BoundingBox) {
  canvas = tab.bounding_box(css(".canvas"))
  (x, y) = middle_of(box)
  tab.point_at(css(".canvas"), x - canvas.x, y - canvas.y)
}

test "a spot's number pins that spot, though another's box lies over it" {
  set_time_limit(120s)
  (number, frame) = each(
    ("5", "flag,1,170,374,104,56,true,2"),
    ("2", "flag,1,170,374,56,104,false,2"),
    ("6", "flag,1,242,318,56,104,false,2"),
  )
  tab = open_tab("/")
  tab.type("Step", "13")
  point_at_middle(tab, tab.bounding_box(css(numbers, text: number)))
  tab.pointer_down()
  tab.pointer_up()
  expect exported_frames(tab)[12] == frame
}

test "every number lights up and pins the spot in its row, unless another number is on top" {
  set_time_limit(300s)
  (sample, first, last) = each(
    (Sample.new_icon, 1, 12),
    (Sample.new_icon, 13, 22),
    (Sample.new_icon, 23, 37),
    (Sample.interface, 8, 12),
  )
  plan = plan_of(sample.project())
  placements = plan.pack().placements
  tab = open_project(sample.project())
  tab.set_frame_rate(4)
  for index in first - 1..last {
    step = Step(plan, index, placements[index])
    tab.type("Step", "{index + 1}")
    ranks = tab.texts(css(numbers)).filter_map(text => text.to_int())
    if step.spill is none { expect not ranks.is_empty() } else if ranks.is_empty() { continue }
    boxes = tab.bounding_boxes(css(numbers))
    for box in boxes {
      (x, y) = middle_of(box)
      on_top = boxes.find_last_where(
        it => it.x <= x <= it.x + it.width and it.y <= y <= it.y + it.height
      ) else panic("a box holds its own middle")
      spot = step.spots[ranks[on_top] - 1]
      point_at_middle(tab, box)
      lit = (spot.box.left, spot.box.top, spot.box.width(), spot.box.height())
      expect draws(tab, ".candidate:is(:hover, .pointed) .box", [lit])

      tab.pointer_down()
      tab.pointer_up()
      expect saved_in(tab)?.pins == step.plan_with(plan, spot).pins
      if not step.is_taken(spot) { tab.click("Undo") }
      tab.click("Previous phase")
      wait(1s)  // Two quick clicks would zoom in.
    }
  }
}

test "a spot stays lit only while its number is pointed at" {
  tab = open_project(trap)
  tab.type("Step", "2")
  tab.hover(css(numbers, text: "2"))
  expect draws(tab, ".pointed .box", [(60, 0, 20, 25)])
    and draws(tab, ".highlight", [(60, 0, 40, 80)])
  tab.hover("Export")
  expect draws(tab, ".pointed .box", []) and draws(tab, ".highlight", [])
}
