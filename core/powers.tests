// The points above 1 are 3/2, 2, 3, 8 and 27, so 1 is cell 0, 2 is cell 4 and 27 is cell 10.
fn points() -> List<Fraction> {
  ["1", "3/2", "2", "3", "8", "27"].map(text => Fraction.parse(text))
}

fn raised(first: Int, last: Int, exponent: Exponent) -> (Int, Int) {
  rising = points()
  products = Operation(:multiplication, rising)
  var powers = Powers(products, rising)
  run = powers.of_run(Run { first, last }, exponent, 0)
  (run.first, run.last)
}

test raised {
  4, 4, 3    => (8, 8)
  -4, 5, 3   => (-8, 9)
  2, 2, 3    => (7, 7)
  4, 4, 2    => (7, 7)
  0, 0, 64   => (0, 0)
  -11, 1, 64 => (-11, 11)
}

test "a cell is a root of just the cells that hold its powers" {
  rising = points()
  products = Operation(:multiplication, rising)
  var powers = Powers(products, rising)
  for exponent in 1..=max_exponent {
    for x in -11..=11 {
      for y in -11..=11 {
        (up, down) = (
          powers.of_run(Run.single(x), exponent, 0),
          powers.roots_of_run(Run.single(y), exponent, 0),
        )
        expect (up.first <= y <= up.last) == (down.first <= x <= down.last)
      }
    }
  }
}
