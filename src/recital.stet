// Takes a batch of numbers through a phrasebook together, and tells a listener what each one says.

part of phrasebook

// A part of a number that's yet to be said, and the lane of the name that it belongs to.
pub type Item { bits: ItemBits }
type ItemBits = Int where 0 <= it

pub fn Item.new(value: Amount, lane: Lane) -> Item { Item { bits: value * max_lanes + lane } }
pub fn Item.value(self) -> Size { @bits / max_lanes }
pub fn Item.lane(self) -> Lane { Lane(@bits % max_lanes) }

// Hears each lane's name, a piece at a time.
pub trait Listener {
  // The text so far in each lane.
  spec heard(self) -> [List<u8>]

  // Whether what it keeps agrees with that text.
  spec is_faithful(self, book: Phrasebook) -> Bool

  hear_word(edit self, book: Phrasebook, word: Size, items: [Item])
    proved require @is_faithful(book) and book.has_phrase(word_page, word)
    claim @is_faithful(book)
      and @heard() == book.after_hearing((old self).heard(), word_page, word, items)

  // Each item says the phrase that the page has for its value.
  hear_phrases(edit self, book: Phrasebook, page: Size, items: [Item])
    proved require @is_faithful(book)
      and every item in items { book.has_phrase(page, item.value()) }
    claim @is_faithful(book)
      and @heard() == book.after_hearing((old self).heard(), page, none, items)
}

// `items` is space to work in.
pub fn Phrasebook.recite<L: Listener>(
  self,
  numbers: [Amount],
  edit items: List<Item>,
  edit listener: L,
) {
  require numbers.size <= max_lanes
  proved require @is_sound() and every number in numbers { number < @glossary.size }
  proved require listener.is_faithful(self) and listener.heard() == silence()
  claim listener.is_faithful(self) and listener.heard().size == max_lanes
  claim every lane, text in listener.heard() {
    if lane < numbers.size { @glossary.language.names(0, numbers[lane], text) } else { text == [] }
  }

  items.grow_to(numbers.size, Item(0, 0))
  for lane, number in numbers { items[lane] = Item(number, Lane(lane)) }

  proof lanes_are_numbered(items[0..numbers.size], numbers)
  @say(
    0,
    Group { start: 0, end: numbers.size, free: numbers.size, depth: 0 },
    edit items,
    edit listener,
  )
}

// Some of the items. Those from `free` on aren't in use.
data Group { start: Size, end: Size, free: Size, depth: Size }

// An item that joins another's call gets deeper than its own nesting, so this protects the stack.
const max_joining_depth = 100

// Afterward, the group has the same lanes, but in any order and with any values.
simd fn Phrasebook.say<L: Listener>(
  self,
  id: Size,
  group: Group,
  edit items: List<Item>,
  edit listener: L,
) {
  spec asked = group.of(old items)
  spec before = (old listener).heard()
  proved require @is_sound()
    and @can_say(group, items)
    and listener.is_faithful(self)
    and before.size == max_lanes
  claim listener.is_faithful(self)
    and group.is_reordered(old items, items)
    and listener.heard().size == max_lanes
  claim every lane in 0..max_lanes { @has_named(id, asked, before, listener.heard(), lane) }

  var left = group
  while left.start < left.end {
    invariant @has_begun(id, asked, left.of(items), before, listener.heard())

    spec (earlier, heard, more) = (items, listener.heard(), left)
    left.end = @say_greatest(id, left, edit items, edit listener)
    proof reordering_a_part(group, more, old items, earlier, items)
  }
}

// Says the greatest item and those that go the same way. Returns where the others now end.
inline fn Phrasebook.say_greatest<L: Listener>(
  self,
  id: Size,
  group: Group,
  edit items: List<Item>,
  edit listener: L,
) -> Size {
  spec before = (old listener).heard()
  proved require @is_sound()
    and @can_say(group, items)
    and listener.is_faithful(self)
    and before.size == max_lanes
  claim listener.is_faithful(self)
    and group.is_reordered(old items, items)
    and group.start <= result <= group.end
  claim @has_begun(id, group.of(old items), items[group.start..result], before, listener.heard())

  rule = @rules[id]
  most = greatest(items[group.start..group.end])
  if @ready_made(id, most) is not none {
    low = rule.ready_from[rule.ready_from.partition_point(each => each <= most) - 1]
    first = move_lower_ahead(edit items, group, low)
    proof a_run_is_ready(rule.ready_from, @pages[page_of(id)], most, low)
    listener.hear_phrases(self, page_of(id), items[first..group.end])
    proof ready_names_are_heard(
      self,
      id,
      group.of(old items),
      items[group.start..first],
      items[first..group.end],
      before,
      listener.heard(),
    )
    return first
  }

  form = rule.form_of(most) else panic("only numbers that have a name are spelled")
  first = move_lower_ahead(edit items, group, form.low)
  @say_by_form(id, form, group, first, edit items, edit listener)
}

// The group's items from `first` on are in the form's span. Returns where those that are left end.
inline fn Phrasebook.say_by_form<L: Listener>(
  self,
  id: Size,
  form: Form,
  group: Group,
  first: Size,
  edit items: List<Item>,
  edit listener: L,
) -> Size {
  spec before = (old listener).heard()
  proved require @is_sound()
    and @can_say(group, items)
    and listener.is_faithful(self)
    and before.size == max_lanes
  proved require @glossary.is_form(form, id) and group.start <= first <= group.end
  proved require every item in items[first..group.end] { form.low <= item.value() < form.high }
  claim listener.is_faithful(self)
    and group.is_reordered(old items, items)
    and group.start <= result <= group.end
  claim @has_begun(id, group.of(old items), items[group.start..result], before, listener.heard())

  (start, end, free) = (group.start, group.end, group.free)
  count = end - first
  items.grow_to(free + count, Item(0, 0))
  spec (lower, taken) = (items[start..first], items[first..end])
  prove group.of(old items) == lower + taken
  proof tallies_join(lower, taken)
  others = items.edit_split(
    free,
    (edit used, edit spare) => divide(form.divider, edit used[first..end], edit spare[..count]),
  )

  inner = Group { start: first + others, end, free: free + count, depth: group.depth + 1 }
  round = Group { ..inner, start: free + others, end: free + count }
  quotients = Group { ..inner, start: free, end: free + others }

  // The items that were too small for this form can be said along with its remainders.
  joins = others > 0 and group.depth < max_joining_depth and form.other.has(:call(id, :remainder))
  remainders = Group { ..inner, start: if joins { start } else { first }, end: first + others }

  spec divided = items
  spec split = Split {
    lower,
    taken,
    quotients: quotients.of(items),
    remainders: items[first..first + others],
    round: round.of(items),
    zeros: inner.of(items),
  }

  prove items[start..first] == lower
  prove split.quotients == items[free..][..count][..others]
    and split.round == items[free..][..count][others..]
  prove split.remainders == items[..free][first..end][..others]
    and split.zeros == items[..free][first..end][others..]
  prove split.is_by(form.divider.divisor)
  prove remainders.of(items) == split.said_as_remainders(joins)
  proof a_split_can_be_said(self, id, form, split, joins)
  if others < count {
    @say_all(form.round, round, inner, proof_only(id), proof_only(form), edit items, edit listener)
  }

  spec (between, heard) = (items, listener.heard())
  prove every lane in 0..max_lanes {
    @has_said(id, form.round, split.round, split.zeros, before, heard, lane)
  }

  prove quotients.of(items) == split.quotients and remainders.of(items) == remainders.of(divided)
  if others > 0 {
    @say_all(
      form.other,
      quotients,
      remainders,
      proof_only(id),
      proof_only(form),
      edit items,
      edit listener,
    )
  }

  proof a_form_is_said(self, id, form, split, joins, before, heard, listener.heard())
  prove group.of(items) == items[start..remainders.start] + remainders.of(items) + inner.of(items)
  proof a_split_keeps_its_lanes(
    split,
    form.divider.divisor,
    joins,
    remainders.of(items),
    inner.of(items),
  )
  remainders.start
}

// A lane that has a remainder but no quotient has only joined the call of rule `id`.
inline fn Phrasebook.say_all<L: Listener>(
  self,
  pieces: [Said],
  quotients: Group,
  remainders: Group,
  id: ProofOnly<Int>,
  form: ProofOnly<Form>,
  edit items: List<Item>,
  edit listener: L,
) {
  spec before = (old listener).heard()
  spec qs = quotients.of(old items)
  spec rs = remainders.of(old items)
  proved require @is_sound() and listener.is_faithful(self) and before.size == max_lanes
  proved require remainders.start
    <= remainders.end
    <= quotients.start
    <= quotients.end
    <= quotients.free
    <= items.size
  proved require quotients.free == remainders.free and @can_say_all(id, form, pieces, qs, rs)
  claim listener.is_faithful(self)
    and listener.heard().size == max_lanes
    and are_reordered(quotients, remainders, old items, items)
  claim every lane in 0..max_lanes {
    @has_said(id, pieces, qs, rs, before, listener.heard(), lane)
  }

  proof nothing_is_said_yet(self, id, qs, rs, before)
  for done, piece in pieces {
    invariant quotients.of(items) == qs or any i in 0..done { pieces[i].part() == Part.quotient }
    invariant remainders.of(items) == rs or any i in 0..done { pieces[i].part() == Part.remainder }

    spec (earlier, heard) = (items, listener.heard())
    prove if piece.part() == Part.quotient { quotients.of(items) == qs }
    prove if piece.part() == Part.remainder { remainders.of(items) == rs }
    match piece {
      :word(word) => {
        listener.hear_word(self, word, items[quotients.start..quotients.end])
        proof a_word_is_heard(self, id, word, qs, rs, quotients.of(items), heard, listener.heard())
      }
      :worded(page) => {
        proof a_wording_is_heard(self, id, form, page, qs, rs, heard)
        listener.hear_phrases(self, page, items[quotients.start..quotients.end])
      }
      :call(rule, :quotient) => {
        @say(rule, quotients, edit items, edit listener)
        proof a_call_is_heard(self, id, rule, :quotient, qs, rs, heard, listener.heard())
      }
      :call(rule, :remainder) => {
        @say(rule, remainders, edit items, edit listener)
        proof a_call_is_heard(self, id, rule, :remainder, qs, rs, heard, listener.heard())
      }
    }

    proof one_more_is_heard(self, id, form, pieces, done, qs, rs, before, heard, listener.heard())
  }
}

inline fn greatest(items: [Item]) -> Size {
  claim every item in items { item.value() <= result }

  var most = 0
  for item in items { most = max(most, item.bits) }
  most / max_lanes
}

// Puts the group's items that are below `low` first, and returns where the others start.
inline fn move_lower_ahead(edit all: [Item], group: Group, low: Size) -> Size {
  proved require group.start <= group.end <= group.free <= all.size
  claim group.start <= result <= group.end and group.is_reordered(old all, all)
  claim have_same_values(group.of(all), group.of(old all))
    and is_permutation(group.of(all), group.of(old all))
  claim every item in all[result..group.end] { item.value() >= low and group.of(old all).has(item) }

  limit = Item(low, 0).bits
  edit items = all[group.start..group.end]
  spec before = items
  var lower: Size = 0
  for i in 0..items.size {
    invariant lower <= i and is_permutation(items, before)
    invariant every k in lower..i { items[k].bits >= limit }

    if items[i].bits < limit {
      items.swap(i, lower)
      lower += 1
    }
  }

  group.start + lower
}

// Leaves each item's remainder in its place. Returns how many aren't round, and puts those first.
inline fn divide(by: Divider, edit items: [Item], edit quotients: [Item]) -> Size {
  require quotients.size == items.size
  proved require have_distinct_lanes(items)
  claim result <= items.size and every lane in 0..max_lanes {
    is_divided(
      old items,
      by.divisor,
      quotients[..result],
      items[..result],
      quotients[result..],
      items[result..],
      lane,
    )
  }

  spec var whole: [Item] = items
  var others: Size = items.size
  for i in reverse 0..items.size {
    invariant every k in 0..i { items[k] == whole[k] }
    invariant every k in i..items.size {
      are_parts(whole[k], by.divisor, quotients[k], items[k])
        and (items[k].value() == 0) == (k >= others)
    }

    item = items[i]
    scaled = by.quotient(item.value()) * max_lanes
    quotients[i] = Item { bits: scaled + item.lane() }
    items[i] = Item { bits: item.bits - scaled * by.divisor }
    if items[i].value() == 0 {
      others -= 1
      items.swap(i, others)
      quotients.swap(i, others)
      proof swapping_reorders(whole, i, others, old items)
      spec whole = whole.with_item_at(i, whole[others]).with_item_at(others, whole[i])
    }
  }

  proof all_are_divided(old items, whole, by.divisor, quotients, items, others)
  others
}
