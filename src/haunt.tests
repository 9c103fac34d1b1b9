// A skiff's haunt is 48 cells wide, and a place is 22.
fn haunt_after(xs: [F64]) -> Haunt {
  var own = Haunt(:skiff)
  for x in xs { own.look(point(x, 100)) }
  own
}

fn looks_at(x: F64, count: Int) -> List<F64> { List.filled(count, x) }

test "a boat tires of a place after 340 steps, or after 400 if it's most of the way across" {
  (end, looks) = each((128.0, 17), (129.0, 20))
  expect not haunt_after(looks_at(100.0, looks - 1) + [end]).is_tiresome()
  expect haunt_after(looks_at(100.0, looks) + [end]).is_tiresome()
}

expect not haunt_after(looks_at(100.0, 30) + [149.0]).is_tiresome()

test "a boat that roams its haunt has to get right out, and a pent one will settle for less" {
  roaming = looks_at(100.0, 10) + looks_at(130.0, 10)
  expect haunt_after(roaming + [130.0]).exit()
    == Exit { from: point(115, 100), distance: 51.0, least_distance: 51.0 }
  expect haunt_after(roaming + looks_at(140.0, 18)).exit()
    == Exit { from: point(140, 100), distance: 51.0, least_distance: 11.0 }
}
