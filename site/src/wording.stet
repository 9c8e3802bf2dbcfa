// How the page writes its numbers.
import ./rect { Rect }
import ./sprite { Sprite }

pub fn rect_size(rect: Rect) -> Text { "{rect.width()}×{rect.height()}" }

pub fn rect_place(rect: Rect) -> Text { "{rect_size(rect)} at {rect.left}, {rect.top}" }

pub fn sprite_size(sprite: Sprite) -> Text { "{sprite.width}×{sprite.height}" }

pub fn pixels(area: Int) -> Text { "{area.with_commas()} px²" }

pub fn sheets(count: Int) -> Text { count.with_noun("sheet", "sheets") }

pub fn sprites(count: Int) -> Text { count.with_noun("sprite", "sprites") }
