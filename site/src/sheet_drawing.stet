// The shapes that a sheet is drawn with. Their units are the sheet's pixels.
import icons { Icon }
import ./atlas { Placement }
import ./exporting { frame_of }
import ./rect { Rect }
import ./sprite_art { hue_of, picture_of }
import ./step { Spaces }

pub view Outline(of: Rect, ...rect) {
  <rect x={of.left} y={of.top} width={of.width()} height={of.height()} .../>
}

pub view PlacedSprite(placed: Placement, ...g) {
  frame = frame_of(placed)
  hue = hue_of(frame.name)
  picture_size = F64(min(frame.width, frame.height)) * 0.62
  middle_x = F64(frame.x) + F64(frame.width) / 2.0
  middle_y = F64(frame.y) + F64(frame.height) / 2.0
  turn = if frame.rotated { 90 } else { 0 }

  <g class="sprite" ...>
    <Outline of={placed.spot.box} class="padding" fill="oklch(0.36 0.05 {hue})"/>
    <rect
      class="pixels"
      x={frame.x}
      y={frame.y}
      width={frame.width}
      height={frame.height}
      fill="oklch(0.76 0.11 {hue})"
    />
    <g
      transform="translate({middle_x} {middle_y}) rotate({turn}) scale({picture_size / 24.0})"
      style.color="oklch(0.33 0.08 {hue})"
    >
      <Icon name={picture_of(frame.name)} x="-12" y="-12" width="24" height="24"/>
    </g>
  </g>
}

pub view FreeSpaces(groups: [Spaces]) {
  for group in groups {
    for at, space in group.rects key at { <Outline of={space} class="space {group.role.name}"/> }
  }
}

pub view Thumbnail(bounds: Rect, placements: [Placement]) {
  <svg class="sheet" viewBox="0 0 {bounds.width()} {bounds.height()}" aria-hidden="true">
    for placed in placements key placed.sprite.name {
      <Outline of={placed.spot.box} fill="oklch(0.76 0.11 {hue_of(placed.sprite.name)})"/>
    }
  </svg>
}
