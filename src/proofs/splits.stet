// Why the earliest day for a line's parts is the earliest for one of its product.
part of splits

proof fn parts_are_one_product(catalog: Catalog, outlook: Outlook, line: Line) {
  require line.is_from(catalog)
  claim every day: Day {
    outlook.allows(line.parts, false, day)
      == (outlook.today <= day <= outlook.goods.last_day
        and has_room(outlook.diary, day, false)
        and can_send_one(catalog, outlook, line.product, day))
  }
}
