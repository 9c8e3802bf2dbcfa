// The shapes that a sheet is drawn with. Their units are the sheet's pixels. None takes the focus,
// since the timeline and the table of spots do by keyboard what a click on a shape does.
import icons { Icon }
import ./atlas { Placement }
import ./changes { Change }
import ./frame { frame_of }
import ./rect { Rect }
import ./spill { NearMiss }
import ./sprite { Sprite }
import ./sprite_art { hue_of, picture_of, sprite_tone }
import ./step { Spaces }

pub view Outline(of: Rect, ...rect) {
  <rect x={of.left} y={of.top} width={of.width()} height={of.height()} .../>
}

pub view PlacedSprite(placed: Placement, ...g) {
  frame = frame_of(placed)
  hue = hue_of(frame.name)

  <g class="sprite" role="presentation" style.color="oklch(0.33 0.08 {hue})" ...>
    <Outline of={placed.spot.box} class="padding" fill="oklch(0.36 0.05 {hue})"/>
    <rect
      class="pixels"
      x={frame.x}
      y={frame.y}
      width={frame.width}
      height={frame.height}
      fill="oklch({sprite_tone} {hue})"
    />
    <Picture
      name={frame.name}
      x={frame.x}
      y={frame.y}
      width={frame.width}
      height={frame.height}
      is_rotated={frame.rotated}
    />
  </g>
}

// The dot is a line of no length, so it's as large on a speck as on any other sprite.
pub view ChangeMark(box: Rect, change: Change) {
  corner = "M{box.left} {box.top}h0"

  <g class="mark {change.name}">
    <Outline of={box} class="edge"/>
    <path class="halo" d={corner}/>
    <path d={corner}/>
  </g>
}

pub view FreeSpaces(groups: [Spaces]) {
  for group in groups {
    for at, space in group.rects key at { <Outline of={space} class="space {group.role.name}"/> }
  }
}

// Shades what's trimmed off, to the right of the part that's shipped and below it.
pub view Cut(bounds: Rect, shipped: Rect) {
  if shipped == bounds { return }

  <g class="cut">
    <path d="M{shipped.right} 0H{bounds.right}V{bounds.bottom}H0V{shipped.bottom}H{shipped.right}Z"/>
    <Outline of={shipped} class="shipped"/>
  </g>
}

pub view Thumbnail(bounds: Rect, shipped: Rect, placements: [Placement]) {
  <svg class="sheet" viewBox="0 0 {bounds.width()} {bounds.height()}" aria-hidden="true">
    <Cut bounds={bounds} shipped={shipped}/>
    for placed in placements key placed.sprite.name {
      <Outline of={placed.spot.box} fill="oklch({sprite_tone} {hue_of(placed.sprite.name)})"/>
    }
  </svg>
}

// The box that a sprite needed, hanging out of the free rectangle that came nearest.
pub view Misfit(sprite: Sprite, miss: NearMiss) {
  (width, height) = (sprite.box_across(miss.is_rotated), sprite.box_down(miss.is_rotated))
  Rect { left, top, .. } = miss.space

  <g class="misfit">
    <Outline of={miss.space} class="nearest"/>
    <rect class="needed" x={left} y={top} width={width} height={height}/>
    <Picture
      name={sprite.name}
      x={left}
      y={top}
      width={width}
      height={height}
      is_rotated={miss.is_rotated}
    />
  </g>
}

// A sprite that has no picture shows its name, as large as will fit.
view Picture(name: Str, x: Int, y: Int, width: Int, height: Int, is_rotated: Bool) {
  middle_x = F64(x) + F64(width) / 2.0
  middle_y = F64(y) + F64(height) / 2.0
  turn = if is_rotated { 90 } else { 0 }
  (along, across) = if is_rotated { (height, width) } else { (width, height) }

  <g transform="translate({middle_x} {middle_y}) rotate({turn})">
    if picture_of(name) is some(picture) {
      <g transform="scale({F64(min(width, height)) * 0.62 / 24.0})">
        <Icon name={picture} x="-12" y="-12" width="24" height="24"/>
      </g>
    } else {
      font_size = min(F64(across) * 0.4, F64(along) * 1.4 / F64(name.char_count()))
      <text class="name" font-size={font_size}>{name}</text>
    }
  </g>
}

// A box that the sprite could take.
pub view Candidate(box: Rect, ...g) {
  <g class="candidate" role="presentation" ...><Outline of={box} class="box"/></g>
}

// A box's row in the table of spots.
pub view Rank(box: Rect, rank: Int, bounds: Rect, ...text) {
  font_size =
    min(F64(min(box.width(), box.height())) * 0.6, F64(max(bounds.width(), bounds.height())) / 24.0)

  // The number is in the far corner, since a box and its rotated twin share the near one.
  <text
    class="rank"
    role="presentation"
    x={F64(box.right) - font_size * 0.3}
    y={F64(box.bottom) - font_size * 0.35}
    font-size={font_size}
    ...
  >
    "{rank}"
  </text>
}
