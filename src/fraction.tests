type Divisor = Int where 1 <= it <= 1000

fn of(top: Int, bottom: Divisor) -> Fraction { whole(top).over(whole(bottom)) }

expect of(1, 3).plus(of(1, 6)) == of(1, 2)
expect of(1, 3).minus(of(1, 2)) == of(-1, 6)
expect of(52, 12).times(whole(3)) == whole(13)
expect of(-1, 2).is_below(of(-1, 3))
expect not of(1, 2).is_below(of(2, 4))

test "equal values are written alike" (top: i32, bottom: Divisor, scale: Divisor) {
  expect whole(top * scale).over(whole(bottom * scale)) == of(top, bottom)
}
