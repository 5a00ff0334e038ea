// Which slots of a list are in use. Taking one, giving one back and listing those in use take no
// time for the spare ones, however many a burst has left.

pub type Slots {
  // Every slot is here once, with those in use first.
  pub readonly order: List<Size> = [],
  pub readonly positions: List<Size> = [],
  pub readonly used: Size = 0,
}
  claim @positions.size == @order.size and @used <= @order.size
  claim every at, slot in @order { @positions.get(slot) == at }
  claim every slot, at in @positions { @order.get(at) == slot }

internal fn Slots.new() -> Slots { Slots {} }

internal fn Slots.in_use(self) -> [Size] { @order[..@used] }

// Takes the slot that was given back last. If there's no spare one, the list has to grow by one.
internal fn Slots.acquire(edit self) -> Size {
  claim not (old self).is_used(result) and result < @order.size
  claim @order.size == max(old @order.size, result + 1) and result <= old @order.size
  claim every slot: Int {
    @is_used(slot) == (slot == result or (old self).is_used(slot))
  }

  if @used == @order.size {
    @order.push(@used)
    @positions.push(@used)
  }

  @used += 1
  @order[@used - 1]
}

internal fn Slots.release(edit self, freed: Size) {
  proved require @is_used(freed)
  claim @order.size == old @order.size
  claim every slot: Int {
    @is_used(slot) == (slot != freed and (old self).is_used(slot))
  }

  @used -= 1
  (at, last) = (@positions[freed], @order[@used])
  if last == freed { return }
  @order.swap(at, @used)
  @positions.swap(freed, last)
}

internal spec fn Slots.is_used(self, slot: Int) -> Bool {
  @positions.get(slot) is some(at) and at < @used
}
