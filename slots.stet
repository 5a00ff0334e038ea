// Which slots of a list are in use. Taking one, giving one back and listing those in use take no
// time for the spare ones, however many a burst has left.

pub type Slots {
  // Every slot is here once, with those in use first.
  pub readonly order: List<Size> = [],
  pub readonly positions: List<Size> = [],
  pub readonly used: Size = 0,
}
  claim @used <= @order.size and are_inverses(@order, @positions)

internal fn Slots.new() -> Slots { Slots {} }

internal fn Slots.in_use(self) -> [Size] {
  claim result.size == range_list(0, @order.size).count(slot => @is_used(slot))
  claim every slot in result { slot < @order.size and @is_used(slot) }
  claim every slot in 0..@order.size {
    if @is_used(slot) { result.has(slot) }
  }

  proof first_slots_are_counted(self, @used)
  @order[..@used]
}

internal fn Slots.is_any_in_use(self) -> Bool { @used > 0 }

// Takes the slot that was given back last. If there's no spare one, the list has to grow by one.
internal fn Slots.acquire(edit self) -> Size {
  claim not (old self).is_used(result) and result < @order.size
  claim @order.size == max(old @order.size, result + 1) and result <= old @order.size
  claim every slot: Int {
    @is_used(slot) == (slot == result or (old self).is_used(slot))
  }

  if @used == @order.size {
    @order.push(@used)
    @positions.push(@used)
  }

  @used += 1
  @order[@used - 1]
}

internal fn Slots.release(edit self, freed: Size) {
  proved require @is_used(freed)
  claim never panics
  claim @order.size == old @order.size
  claim every slot: Int {
    @is_used(slot) == (slot != freed and (old self).is_used(slot))
  }

  @used -= 1
  (at, last) = (@positions[freed], @order[@used])
  if last == freed { return }
  @order.swap(at, @used)
  @positions.swap(freed, last)
}

// The rest is only for claims.

internal spec fn Slots.is_used(self, slot: Int) -> Bool {
  opaque
  @is_among_first(slot, @used)
}

spec fn Slots.is_among_first(self, slot: Int, count: Int) -> Bool {
  @positions.get(slot) is some(at) and at < count
}

spec fn are_inverses(order: [Size], positions: [Size]) -> Bool {
  opaque
  positions.size == order.size
    and (every at, slot in order { positions.get(slot) == at })
    and every slot, at in positions { order.get(at) == slot }
}

proof fn first_slots_are_counted(slots: Slots, count: Int) {
  require 0 <= count <= slots.order.size
  decreases count
  claim range_list(0, slots.order.size).count(slot => slots.is_among_first(slot, count)) == count

  if count > 0 {
    first_slots_are_counted(slots, count - 1)
    count_differs_at(
      range_list(0, slots.order.size),
      slots.order[count - 1],
      slot => slots.is_among_first(slot, count),
      slot => slots.is_among_first(slot, count - 1),
    )
  }
}
