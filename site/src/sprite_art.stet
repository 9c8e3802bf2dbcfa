// The page has only sprites' sizes, so it makes up a color and a picture from each one's name.
import icons { Drawing, Icon }

const pictures: List<(Text, Drawing)> = [
  ("axe", icons.axe),
  ("boss", icons.skull),
  ("button", icons.mouse_pointer_click),
  ("castle", icons.castle),
  ("chest", icons.archive),
  ("cloud", icons.cloud),
  ("coin", icons.coins),
  ("door", icons.door_closed),
  ("enemy", icons.skull),
  ("flag", icons.flag),
  ("gem", icons.gem),
  ("ghost", icons.ghost),
  ("health", icons.heart_pulse),
  ("heart", icons.heart),
  ("hero", icons.user),
  ("key", icons.key_round),
  ("mana", icons.sparkles),
  ("map", icons.map),
  ("mountain", icons.mountain_snow),
  ("panel", icons.message_square),
  ("player", icons.user),
  ("portrait", icons.user),
  ("potion", icons.flask_round),
  ("rabbit", icons.rabbit),
  ("scroll", icons.scroll),
  ("shield", icons.shield),
  ("ship", icons.sailboat),
  ("star", icons.star),
  ("sword", icons.sword),
  ("tent", icons.tent),
  ("torch", icons.flame),
  ("tree", icons.tree_pine),
  ("trophy", icons.trophy),
  ("wall", icons.brick_wall),
]

pub fn picture_of(name: Str) -> Drawing? {
  lower = name.lower_ascii()
  (_, picture) = try pictures.first_where(((word, _)) => lower.contains(word))
  picture
}

// Digits are skipped, so that the frames of one animation share a color. The last factor is the
// golden angle, which puts names that differ by one letter far apart.
pub fn hue_of(name: Str) -> Int {
  var hue = 0
  for byte in name.bytes {
    if not byte.is_digit() { hue = (hue * 31 + byte) % 360 }
  }

  hue * 137 % 360
}

// The lightness and chroma of every sprite's color, which is `oklch({sprite_tone} {hue})`. A style
// can't take any text, and a `Color` would round the color to sRGB, so no function gives the whole.
pub const sprite_tone: Literal = "0.76 0.11"

pub view Swatch(name: Str) {
  <span class="swatch" style.background-color="oklch({sprite_tone} {hue_of(name)})">
    <Icon name={picture_of(name) else icons.image}/>
  </span>
}
