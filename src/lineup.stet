// Slots in an order, where finding a place, adding a slot and removing one all stay quick however
// many there are. It's a skip list. The caller keeps what's in each slot, by its number.

pub type Slot = u32

// The lineup is a loop, and this slot is both before the first and after the last.
pub const ends: Slot = 0

// Each level links about a quarter of the slots in the one below it.
const levels = 12

data Link { previous: Slot = ends, next: Slot = ends }

// `top` is the highest level that's been used, and `spare` has the slots that were removed.
pub type Lineup { links: List<[Link; levels]>, top: Size, spare: List<Slot> }

pub fn Lineup.new() -> Lineup { Lineup { links: [[Link {}; levels]], top: 0, spare: [] } }

// The number is scrambled, so that a slot's height has nothing to do with its place.
inline fn top_of(slot: Slot) -> Size {
  min(((u64(slot) *% 0x9e37_79b9_7f4a_7c15) | 1).leading_zeros() / 2, levels - 1)
}

pub inline fn Lineup.next(self, slot: Slot) -> Slot { @links[slot][0].next }

pub inline fn Lineup.previous(self, slot: Slot) -> Slot { @links[slot][0].previous }

// Returns the last of the slots that come before some place, or `ends` if none does.
pub inline fn Lineup.last_where(self, is_before: fn(Slot) -> Bool) -> Slot {
  var found = ends, past = ends
  for level in reverse 0..=@top {
    loop {
      next = @links[found][level].next
      if next == past or not is_before(next) {
        past = next
        break
      }

      found = next
    }
  }

  found
}

// The new slot has the number of one that was removed, or else the next unused number.
pub fn Lineup.add_after(edit self, slot: Slot) -> Slot {
  if @spare.is_empty() {
    @spare.push(u32(@links.size))
    @links.push([Link {}; levels])
  }

  new = @spare.pop() else panic("one was just added")
  var previous = slot
  for level in 0..=top_of(new) {
    while top_of(previous) < level { previous = @links[previous][level - 1].previous }
    next = replace(edit @links[previous][level].next, new)
    @links[next][level].previous = new
    @links[new][level] = Link { previous, next }
  }

  @top = max(@top, top_of(new))
  new
}

pub fn Lineup.remove(edit self, slot: Slot) {
  require slot != ends

  for level in 0..=top_of(slot) {
    Link { previous, next } = @links[slot][level]
    @links[previous][level].next = next
    @links[next][level].previous = previous
  }

  @spare.push(slot)
}
