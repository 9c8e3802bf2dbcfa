import ./build { read_build }
import ./helpers { export_of, plan_of, sky, trimmed }
import ./project { Project }
import ./wording { rect_size }

fn sizes(project: Project, trims: Bool = true) -> List<Text> {
  atlas = plan_of(project).pack()
  List.filled_by(atlas.sheet_count(), sheet => rect_size(extent(atlas, sheet, trims)))
}

test "each side is the smallest power of two that holds the sprites" {
  expect sizes(trimmed("a 64x32")) == ["64×32"]
  expect sizes(trimmed("a 65x32")) == ["128×32"]
  expect sizes(trimmed("a 1x1")) == ["1×1"]
  expect sizes(trimmed("a 100x60\nb 20x20")) == ["128×64"]
  expect sizes(trimmed("")).is_empty()
}

test "a side is never more than was set" {
  expect sizes(trimmed("a 70x20", side: 100)) == ["100×32"]
  expect sizes(trimmed("a 20x70", side: 100)) == ["32×100"]
  expect sizes(trimmed("a 8193x8192", side: 16_384)) == ["16384×8192"]
}

test "only the last sheet is trimmed, and only with the switch on" {
  expect sizes(trimmed("a 256x100\nb 20x200")) == ["256×256", "32×256"]
  expect sizes(sky) == ["2048×2048", "128×256"]
  expect sizes(sky, trims: false) == ["2048×2048", "2048×2048"]
}

test "a sprite is held with its padding, and as it's rotated" {
  expect sizes(trimmed("a 63x30 pad 1")) == ["128×32"]
  expect sizes(Project { list: "a 10x90 rotate", sheet_width: 200, sheet_height: 80 }) == ["128×16"]
}

test "nothing is cut from the left or the top of a kept sprite" {
  build = read_build(export_of(["a,1,100,10,20,40,false,0"], width: 256, height: 256))
  project = trimmed("a 20x40").starting_from(build)
  expect sizes(project) == ["128×64"] and sizes(project.releasing("a")) == ["32×64"]
}
