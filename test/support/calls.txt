line.table_bytes() > 0 => true
line.owns(line.nothing()) => true
line.everything().is_empty() => false
line.read("[0, 1)").has_zero() => true
line.contains(line.number(sorn.Fraction(5, 2)), sorn.Fraction(7, 3)) => true
line.ranges(line.cover([sorn.Range.parse("[1, 2]")])).size => 1
line.decimal_text(line.read("1/3"), 2) => (0.33, 0.34)
line.text(line.add(line.read("1"), line.read("2"))) => 3
line.text(line.subtract(line.read("1"), line.read("2"))) => -1
line.text(line.multiply(line.read("2"), line.read("2"))) => (3, inf)
line.text(line.divide(line.read("1"), line.read("2"))) => 1/2
line.text(line.negate(line.read("2"))) => -2
line.text(line.reciprocal(line.read("0"))) => division by zero
line.text(line.square(line.read("-1"))) => 1
line.text(line.union(line.read("1"), line.read("2"))) => 1 or 2
line.text(line.intersection(line.read("1"), line.read("2"))) => nothing
line.text(line.evaluate(sorn.Formula.parse("1 + 2"), Map())) => 3
line.text(line.evaluate(sorn.Formula.parse("1000 - 999"), Map(), :precise)) => 1
line.narrow([sorn.Equation.parse("1 = 2")], Map(), :quick) is none => true
line.narrow([sorn.Equation.parse("1000 = 1001")], Map()) is none => false
line.narrow([sorn.Equation.parse("1000 = 1001")], Map(), :precise) is none => true
