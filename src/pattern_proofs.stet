// What it is to fit a pattern, and why following the spots decides it.

part of pattern

// Whether the whole name fits the slots from this one on.
pub spec fn Pattern.fits_from(self, at: Int, name: [Letter]) -> Bool {
  decreases name.size + max(@slots.size - at, 0)

  if not 0 <= at < @slots.size { return at == @slots.size and name.size == 0 }
  match @slots[at] {
    :any_run => @fits_from(at + 1, name) or (name.size > 0 and @fits_from(at, name[1..]))
    :any_letter => name.size > 0 and @fits_from(at + 1, name[1..])
    :one_of(choices) => name.size > 0 and choices.has(name[0]) and @fits_from(at + 1, name[1..])
  }
}

pub spec fn Pattern.fits_any(self, spots: [Spot], name: [Letter]) -> Bool {
  any spot in spots { @fits_from(spot, name) }
}

spec fn has_single_stars(slots: [Slot]) -> Bool {
  every i in 1..slots.size { slots[i - 1] is not :any_run or slots[i] is not :any_run }
}

spec fn Pattern.are_next(self, spots: [Spot], letter: Letter, next: [Spot]) -> Bool {
  (every spot in spots {
    (if @is_star(spot) { next.has(spot) })
      and if @takes(@past_star(spot), letter) {
        any to in next { to == @past_star(spot) + 1 }
      }
  })
    and every to in next {
      any spot in spots {
        (@is_star(spot) and to == spot)
          or (@takes(@past_star(spot), letter) and to == @past_star(spot) + 1)
      }
    }
}

proof fn spots_follow_a_letter(
  shape: Pattern,
  spots: [Spot],
  letter: Letter,
  next: [Spot],
  rest: [Letter],
) {
  require shape.are_next(spots, letter, next)
  claim shape.fits_any(next, rest) == shape.fits_any(spots, [letter] + rest)
}

proof fn a_star_takes_what_comes_before(shape: Pattern, at: Int, star: Spot, name: [Letter]) {
  require 0 <= at <= star, shape.is_star(star), shape.fits_from(at, name)
  claim shape.fits_from(star, name)
  decreases name.size + star - at

  if at < star {
    if shape.fits_from(at + 1, name) {
      a_star_takes_what_comes_before(shape, at + 1, star, name)
    } else {
      next = if shape.slots[at] is :any_run { at } else { at + 1 }
      a_star_takes_what_comes_before(shape, next, star, name[1..])
    }
  }
}

proof fn earlier_spots_add_nothing(shape: Pattern, all: [Spot], kept: [Spot], name: [Letter]) {
  require every spot in kept { all.has(spot) }
  require every spot in all {
    kept.has(spot) or any star in kept { spot <= star and shape.is_star(star) }
  }

  claim shape.fits_any(kept, name) == shape.fits_any(all, name)

  prove every spot in all {
    every star in kept {
      if spot <= star and shape.is_star(star) and shape.fits_from(spot, name) {
        shape.fits_from(star, name)
      }
    }
  } by {
    a_star_takes_what_comes_before(shape, spot, star, name)
  }
}
