// Lemmas that turn the rules about ink into arithmetic on whole dots.
part of printer

proof fn room_in_dots(printer: Printer, size: Int, room: Int) {
  require size >= 1
  claim printer.has_room(size, room) == (size + 2 * printer.reach() <= room)

  before = printer.reach()
  prove printer.stops_within(before)
}

proof fn one_best_trim(printer: Printer, trim: Int, module: Int) {
  claim printer.is_best_trim(trim, module)
    == (module >= 1 and trim == min(printer.full_trim(), module - 1))

  best = min(printer.full_trim(), module - 1)
  if module >= 1 { prove printer.is_best_trim(best, module) }
}

proof fn fits_in_dots(printer: Printer, modules: Int, module: Int, room: Int) {
  require modules >= 1
  claim printer.fits(modules, module, room)
    == (module >= 1
      and modules * module - min(printer.full_trim(), module - 1) + 2 * printer.reach() <= room)

  if module >= 1 {
    best = min(printer.full_trim(), module - 1)
    prove every trim in 0..module { printer.is_best_trim(trim, module) == (trim == best) } by {
      one_best_trim(printer, trim, module)
    }

    room_in_dots(printer, modules * module - best, room)
  }
}
