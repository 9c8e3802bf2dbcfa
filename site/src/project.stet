// Everything that a person has entered or chosen. The rest of the page is worked out from this.
import json { Json }
import ./atlas { Atlas }
import ./build { Build }
import ./changes { compare }
import ./frame { Frame, frame_of }
import ./keeping { Keeping, can_stay, is_in_old_place, keep }
import ./ordering { Order }
import ./plan { Pin, Plan, all_sprites }
import ./reading/sprite_list { Reading, read_list }
import ./rect { Rect, Side }
import ./scoring { Rule }
import ./sprite { Defaults, Sprite }

// `released` names the sprites that can't stay, whatever their sizes.
pub data LastBuild { build: Build, keeps_coordinates: Bool = true, released: List<Text> = [] }
pub LastBuild is Json

pub data Project {
  list: Text = "",
  sheet_width: Side = 512,
  sheet_height: Side = 512,
  defaults: Defaults = Defaults {},
  order: Order = :area,
  hand_order: List<Text> = [],
  rule: Rule = :short_side,
  pins: Map<Text, Pin> = Map(),
  last_build: LastBuild? = none,
  trims_last_sheet: Bool = false,
}

pub Project is Json

pub fn Project.reading(self) -> Reading { read_list(@list, @defaults) }

pub fn Project.plan(self, sprites: [Sprite]) -> Plan {
  claim is_permutation(all_sprites(result), sprites)
  claim result.kept.bounds == Rect { left: 0, top: 0, right: @sheet_width, bottom: @sheet_height }
  claim result.rule == @rule and identical(result.pins, @pins)
  claim result.kept == @keeping(sprites).atlas
  claim if @last_build?.keeps_coordinates != true {
    result.kept.placements.is_empty() and result.sprites == @order.arrange(sprites, @hand_order)
  }

  // The claims about moves need this, since pins are keyed by name.
  claim if sprites.all_distinct(sprite => sprite.name) {
    all_sprites(result).all_distinct(sprite => sprite.name)
  }

  Keeping { atlas, others, .. } = @keeping(sprites)
  Plan { kept: atlas, sprites: @order.arrange(others, @hand_order), rule: @rule, pins: @pins }
}

fn Project.keeping(self, sprites: [Sprite]) -> Keeping {
  if @last_build is some(last) and last.keeps_coordinates {
    keep(last.build, last.released, @sheet_width, @sheet_height, sprites)
  } else {
    Keeping { atlas: Atlas(Rect.sized(@sheet_width, @sheet_height)), others: sprites }
  }
}

// Pins are dropped, since they were chosen on sheets that another order or rule won't make.
pub fn Project.with_strategy(self, order: Order, rule: Rule) -> Project {
  Project { ..self, order, rule, pins: Map() }
}

pub fn Project.starting_from(self, build: Build) -> Project {
  resized = Project { ..self, sheet_width: build.sheet_width, sheet_height: build.sheet_height }
  resized.with_last_build(LastBuild { build })
}

// Pins are dropped, since other sprites may now be kept.
pub fn Project.with_last_build(self, last_build: LastBuild?) -> Project {
  Project { ..self, last_build, pins: Map() }
}

pub fn Project.releasing(self, name: Text) -> Project {
  @with_last_build(@last_build.map(last => LastBuild { ..last, released: last.released + [name] }))
}

// An order by hand is on offer once there is one.
pub fn Project.orders(self) -> List<Order> {
  Order.all.filter(order => order != :by_hand or not @hand_order.is_empty())
}

// This is what a build relies on, in terms of just what was entered and what's exported. No sprite
// is lost, repeated, resized or turned against its wish, and none is cut off or bleeds into
// another.
pub proof fn frames_are_safe_to_use(project: Project, sprites: [Sprite]) {
  claim if project.plan(sprites) returns plan and plan.pack() returns atlas {
    is_permutation(
      atlas.placements.map(placed => placed.sprite),
      sprites.filter(sprite => fits_a_sheet(sprite, project)),
    )
      and every at, placed in atlas.placements {
        frame = frame_of(placed)
        is_frame_for(frame, placed.sprite)
          and is_inside(frame, project)
          and 1 <= frame.sheet <= atlas.sheet_count()
          and every earlier in atlas.placements[..at] { are_apart(frame_of(earlier), frame) }
      }
  }

  if project.plan(sprites) returns plan {
    filter_same(
      sprites,
      sprite => sprite.fits(plan.kept.bounds),
      sprite => fits_a_sheet(sprite, project),
    )
  }
}

// The order, the rule and the pins have no say in what's kept, and a search only changes pins.
pub proof fn kept_sprites_stay(project: Project, sprites: [Sprite], other: Project) {
  require sprites.all_distinct(sprite => sprite.name)
  require other.last_build == project.last_build
  require (other.sheet_width, other.sheet_height) == (project.sheet_width, project.sheet_height)
  claim if project.last_build is some(last)
      and last.keeps_coordinates
      and project.keeping(sprites) returns keeping
      and other.plan(sprites) returns plan
      and plan.pack() returns atlas {
    every frame in last.build.frames {
      every sprite in sprites {
        if can_stay(sprite, frame, last.released, atlas.bounds)
            and not keeping.given_up.has(frame.sheet) {
          any placed in atlas.placements {
            placed.sprite == sprite and is_in_old_place(placed, frame, keeping.given_up)
          }
        }
      }
    }
  }
}

pub proof fn no_change_is_counted_twice(
  project: Project,
  sprites: [Sprite],
  build: Build,
  name: Text,
) {
  require sprites.all_distinct(sprite => sprite.name)
  claim if project.plan(sprites) returns plan
      and plan.pack() returns atlas
      and compare(build, atlas) returns differences {
    differences.count(one => one.name == name) <= 1
  }

  if project.plan(sprites) returns plan and plan.pack() returns atlas {
    prove atlas.placements.map(placed => placed.sprite).all_distinct(sprite => sprite.name)
    prove atlas.placements.all_distinct(placed => placed.sprite.name)
  }
}

// The steps, their spots and the search all follow from the plan.
pub proof fn trimming_changes_no_plan(project: Project, sprites: [Sprite], trims_last_sheet: Bool) {
  spec switched = Project { ..project, trims_last_sheet }
  claim if project.reading() returns reading { switched.reading() == reading }
  claim if project.plan(sprites) returns plan { identical(switched.plan(sprites), plan) }
}

spec fn fits_a_sheet(sprite: Sprite, project: Project) -> Bool {
  across = project.sheet_width - 2 * sprite.padding
  down = project.sheet_height - 2 * sprite.padding
  (sprite.width <= across and sprite.height <= down)
    or (sprite.may_rotate and sprite.height <= across and sprite.width <= down)
}

spec fn is_frame_for(frame: Frame, sprite: Sprite) -> Bool {
  upright = if frame.rotated { (frame.height, frame.width) } else { (frame.width, frame.height) }
  frame.name == sprite.name
    and frame.padding == sprite.padding
    and upright.0 == sprite.width
    and upright.1 == sprite.height
    and (sprite.may_rotate or not frame.rotated)
}

spec fn is_inside(frame: Frame, project: Project) -> Bool {
  frame.padding <= frame.x <= project.sheet_width - frame.padding - frame.width
    and frame.padding <= frame.y <= project.sheet_height - frame.padding - frame.height
}

spec fn are_apart(a: Frame, b: Frame) -> Bool {
  gap_across = max(b.x - (a.x + a.width), a.x - (b.x + b.width))
  gap_down = max(b.y - (a.y + a.height), a.y - (b.y + b.height))
  a.sheet != b.sheet or max(gap_across, gap_down) >= a.padding + b.padding
}
