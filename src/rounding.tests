table Case          | count: Int                | multiple: Multiple | rounded: u64 {
  down              | 73_412                    | 1000               | 73_000
  half              | 66_500                    | 1000               | 67_000
  small             | 499                       | 1000               | 0
  unchanged         | 60_000                    | 1000               | 60_000
  odd_multiple_down | 7                         | 5                  | 5
  odd_multiple_up   | 8                         | 5                  | 10
  largest           | 2_147_483_647             | 4_294_967_295      | 0
  largest_up        | 2_147_483_648             | 4_294_967_295      | 4_294_967_295
  past_a_u32        | 4_294_967_295             | 1000               | 4_294_967_000
  past_an_int       | 9_223_372_036_854_775_807 | 1000               | 9_223_372_036_854_776_000
}

test "a count goes to the nearest multiple, and a half goes up" {
  case = each(Case.all)
  expect nearest(case.count, case.multiple) == case.rounded
}
