import decimal

fn free(cents: Cents) -> Detail { Detail { cents } }
fn held(cents: Cents) -> Detail { Detail { cents, is_held: true } }

fn spread_line(details: [Detail], target: Cents) -> List<Detail> {
  spread(details, target, [("uk", "rent")], details.size)
}

test "free details keep their proportions, and held ones stay put" {
  expect spread_line([free(100), free(300), free(0)], 200) == [free(50), free(150), free(0)]
  expect spread_line([free(100), held(500), free(300)], 1300) == [free(200), held(500), free(600)]
  expect spread_line([free(100), held(500)], 500) == [free(0), held(500)]
}

test "in one line, an odd cent goes to the detail that rounding cost the most, or the first in a tie" {
  expect spread_line([free(1), free(2)], 100) == [free(33), free(67)]
  expect spread_line([held(0), free(5), free(5), free(5)], 100)
    == [held(0), free(34), free(33), free(33)]
}

test "one line is split by the largest remainder method" (sizes: [u8; 12], target: Cents) {
  shares = decimal.split_by_weights(target, sizes.map(size => Int(size))) else return
  expect spread_line(sizes.map(size => free(size)), target) == shares.map(share => free(share))
}

test "free details that are all zero share evenly" {
  expect spread_line([free(0), held(7), free(0)], 12) == [free(3), held(7), free(2)]
}

test "a target that can't be met is refused" {
  expect spread_line([free(100), held(500)], 499) fails :below_held
  expect spread_line([held(100), held(500)], each(0, 599, 601)) fails :held
}

test "the current total changes nothing, even if everything is held" {
  details =
    each([free(1), held(2), free(7)], [held(1), held(2), held(7)], [free(0), held(10), free(0)])
  expect spread_line(details, 10) == details
}

test "the largest amounts are spread exactly" {
  third = lines.max_cents / 3
  expect spread_line([free(third), free(2 * third)], lines.max_cents - 3)
    == [free(third - 1), free(2 * third - 2)]
}
