// A shaping rule: a pattern, and what to do where it matches.
import ./glyph_set { GlyphSet }

pub type Rule {
  pub readonly name: Text,
  pub readonly line: Int,
  // Its feature's position in the font. A font without features is shaped as if it had just one.
  pub readonly feature: Size,
  // The pattern and the action, as they're written in the rules file.
  pub readonly text: Text,
  pub readonly slots: List<Slot>,
  // How many glyphs the rule changes. These are its target.
  pub readonly target_size: Size,
  pub readonly action: Action,
} where target_size >= 1
  claim is_laid_out(@slots, @target_size)

// The slots go from left to right. Each glyph of the target has one, and the rest are beside it.
pub spec fn is_laid_out(slots: [Slot], target_size: Int) -> Bool {
  (every i in 0..slots.size {
    every j in i..slots.size { slots[i].offset <= slots[j].offset }
  })
    and (every slot in slots { (slot.role is :target) == (0 <= slot.offset < target_size) })
    and every offset in 0..target_size {
      any slot in slots { slot.offset == offset }
    }
}

// Says that the slots ask for all that the rule was written with, each in its place, and no more.
pub spec fn asks_for(slots: [Slot], pattern: Pattern, action: Action) -> Bool {
  Pattern { before, target, after } = pattern
  written = before.size + target.size + after.size
  (every i, wanted in before { has_slot(slots, i - before.size, wanted, :neighbor) })
    and (every i, wanted in target { has_slot(slots, i, wanted, :target) })
    and (every i, wanted in after { has_slot(slots, target.size + i, wanted, :neighbor) })
    and match action {
      :move(:left, over) => slots.size == written + 1 and has_slot(slots, -1, over, :crossed)
      :move(:right, over) =>
        slots.size == written + 1 and has_slot(slots, target.size, over, :crossed)
      :replace(_) | :remove => slots.size == written
    }
}

spec fn has_slot(slots: [Slot], offset: Int, wanted: GlyphSet, role: Role) -> Bool {
  any slot in slots {
    slot.offset == offset and identical(slot.wanted, wanted) and slot.role == role
  }
}

// A pattern as it's written: `before [target] after`.
pub data Pattern { before: List<GlyphSet>, target: List<GlyphSet>, after: List<GlyphSet> }
  where target.size >= 1

// One place in a pattern. `offset` counts from the target's first glyph.
pub data Slot { offset: Int, wanted: GlyphSet, role: Role }

pub type Role =
  | target    // a glyph that the rule changes
  | neighbor  // a glyph, or the edge, beside the target
  | crossed   // the first glyph that a move passes over

pub type Action = replace(Outputs) | move(Direction, GlyphSet) | remove

pub type Direction = left | right

// Only `remove` may leave nothing, since it records where the characters went.
pub type Outputs = List<Output> where it.size > 0

// `suffixed` is the name of the target's first glyph, with an ending added.
pub type Output = named(Text) | suffixed(Text)

pub fn Rule.new(
  name: Str,
  line: Int,
  feature: Size,
  text: Str,
  pattern: Pattern,
  take action: Action,
) -> Rule {
  claim asks_for(result.slots, pattern, old action) and identical(result.action, old action)
  claim result.target_size == pattern.target.size

  slots = lay_out(pattern, action)
  Rule { name, line, feature, text, slots, target_size: pattern.target.size, action }
}

// A move needs a glyph to pass over, so that's a slot too.
fn lay_out(pattern: Pattern, action: Action) -> List<Slot> {
  claim is_laid_out(result, pattern.target.size)
  claim asks_for(result, pattern, action)

  Pattern { before, target, after } = pattern
  var slots = List<Slot>()
  for i, wanted in before {
    slots.push(Slot { offset: i - before.size, wanted, role: :neighbor })
  }

  for i, wanted in target { slots.push(Slot { offset: i, wanted, role: :target }) }
  for i, wanted in after {
    slots.push(Slot { offset: target.size + i, wanted, role: :neighbor })
  }

  if action is :move(direction, wanted) {
    offset = if direction is :left { -1 } else { target.size }
    slots.push(Slot { offset, wanted, role: :crossed })
  }

  // Before the sort, the slots are in the order that they were written.
  prove every i, wanted in before {
    identical(slots[i], Slot { offset: i - before.size, wanted, role: :neighbor })
  }

  prove every i, wanted in target {
    identical(slots[before.size + i], Slot { offset: i, wanted, role: :target })
  }

  prove every i, wanted in after {
    identical(slots[before.size + target.size + i], Slot {
      offset: target.size + i,
      wanted,
      role: :neighbor,
    })
  }

  prove asks_for(slots, pattern, action)
  slots.sorted_by(it => it.offset)
}

// Returns what the first place in the brackets asks for.
pub fn Rule.first_place(self) -> read GlyphSet {
  slot = @slots.first_where(it => it.role is :target) else panic("every rule has a target")
  slot.wanted
}

pub fn Output.name_for(self, first_target: Str) -> Text {
  match self {
    :named(name) => name
    :suffixed(ending) => "{first_target}{ending}"
  }
}
