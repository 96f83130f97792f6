// Why the units that leave an order's picks are just those of its losses.
part of losses

proof fn losses_are_counted(order: Name, before: State, after: State, pick: Pick, lost: [Loss]) {
  spec key = pick.key(order)
  spec units = lost.sum(loss => loss.units)

  require raises_row(after.pick_rows(), before.pick_rows(), key, units)
  require every loss in lost { loss.item == pick.item }

  claim every item: Name {
    units_picked(after, order, item) + lost.sum(loss => loss.units_of(item))
      == units_picked(before, order, item)
  }
}
