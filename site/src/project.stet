// Everything that a person has entered or chosen. The rest of the page is worked out from this.
import json { Json }
import ./ordering { Order }
import ./plan { Pin, Plan }
import ./rect { Rect, Side }
import ./scoring { Rule }
import ./sprite { Sprite }
import ./sprite_list { Defaults, Reading, read_list }

pub data Project {
  list: Text = "",
  sheet_width: Side = 512,
  sheet_height: Side = 512,
  defaults: Defaults = Defaults {},
  order: Order = :area,
  hand_order: List<Text> = [],
  rule: Rule = :short_side,
  pins: Map<Text, Pin> = Map(),
}

pub Project is Json

pub fn Project.reading(self) -> Reading { read_list(@list, @defaults) }

pub fn Project.plan(self, sprites: [Sprite]) -> Plan {
  claim is_permutation(result.sprites, sprites)
  claim result.bounds == Rect { left: 0, top: 0, right: @sheet_width, bottom: @sheet_height }
  claim result.rule == @rule and identical(result.pins, @pins)

  Plan {
    bounds: Rect.sized(@sheet_width, @sheet_height),
    sprites: @order.arrange(sprites, @hand_order),
    rule: @rule,
    pins: @pins,
  }
}

// Pins are dropped, since they were chosen on sheets that another order or rule won't make.
pub fn Project.with_strategy(self, order: Order, rule: Rule) -> Project {
  Project { ..self, order, rule, pins: Map() }
}

// An order by hand is on offer once there is one.
pub fn Project.orders(self) -> List<Order> {
  Order.all.filter(order => order != :by_hand or not @hand_order.is_empty())
}
