type Amount = Int where 0 <= it <= 2000

// The larger unit is for days that are counted in milliseconds.
test "what's written of a share is true of it" (part: Amount, rest: Amount) {
  unit = each(1, 1000 * day)
  whole = part + rest
  hundredfold = 100 * part
  written = percent(part * unit, whole * unit)
  expect match written {
    "0%" => part == 0
    "<1%" => 0 < hundredfold < whole
    ">99%" => 99 * whole < hundredfold < 100 * whole
    "100%" => 0 < part == whole
    else => {
      number = written.strip_suffix("%")?.to_int() else panic("a share is a number and a sign")
      whole <= hundredfold <= 99 * whole and 2 * (number * whole - hundredfold).abs() <= whole
    }
  }
}
