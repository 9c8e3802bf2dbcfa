part of plan

// Relates a whole packing to its earlier steps, so that two packings can be compared.

// The atlas after a step for each of these sprites, which begin with all of the kept ones. It's
// none if a step doesn't finish.
pub spec fn packed(plan: Plan, sprites: [Sprite]) -> Atlas? {
  if sprites.size <= plan.kept.placements.size { return plan.kept }
  last = sprites[sprites.size - 1]
  before = try packed(plan, sprites[..sprites.size - 1])
  after_step(before, last, plan.rule, plan.pins.get(last.name))
}

// Only proofs use this, since they can't call a function that edits.
fn after_step(before: Atlas, sprite: Sprite, rule: Rule, pin: Pin?) -> Atlas? {
  claim if result is some(after) {
    after.placements.last() is some(placed)
      and after.placements == before.placements + [placed]
      and after.sheet_count() >= before.sheet_count()
      and placed.sprite == sprite
      and is_choice(before, sprite, rule, pin, placed.spot)
  }

  if not sprite.fits(before.bounds) { return none }
  var atlas = copy before
  atlas.place(sprite, choose(atlas.spots(sprite), rule, pin))
  atlas
}

proof fn later_steps_only_add(plan: Plan, sprites: [Sprite], step: Int) {
  require plan.kept.placements.size <= step <= sprites.size
  claim if packed(plan, sprites) is some(whole) {
    whole.placements.size == sprites.size
      and packed(plan, sprites[..step]) is some(before)
      and before.placements == whole.placements[..step]
      and before.sheet_count() <= whole.sheet_count()
  }

  if sprites.size > plan.kept.placements.size {
    later_steps_only_add(plan, sprites[..sprites.size - 1], min(step, sprites.size - 1))
  }
}

proof fn packs_alike(a: Plan, b: Plan, sprites: [Sprite]) {
  require a.kept == b.kept and a.rule == b.rule
  require every sprite in sprites { a.pins.get(sprite.name) == b.pins.get(sprite.name) }
  claim packed(a, sprites) == packed(b, sprites)

  if sprites.size > 0 { packs_alike(a, b, sprites[..sprites.size - 1]) }
}
