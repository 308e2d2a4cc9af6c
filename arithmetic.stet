// Arithmetic on uncertain numbers. Each operation returns just the points and gaps that hold a
// result for some choice of its operands' values.

part of sorn

pub fn NumberLine.negate<n>(self, x: Uncertain<n>) -> Uncertain<n> {
  @derived(x.cells.negated(), x, x)
}

pub fn NumberLine.add<n>(self, a: Uncertain<n>, b: Uncertain<n>) -> Uncertain<n> {
  var cells = Cells<n>.empty()
  @sums.combine(a.cells, b.cells, 0, edit cells)
  @derived(cells, a, b)
}

pub fn NumberLine.subtract<n>(self, a: Uncertain<n>, b: Uncertain<n>) -> Uncertain<n> {
  @add(a, @negate(b))
}
