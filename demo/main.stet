// A lens forms an image at a distance of 1 / (1/focus - 1/object). If the object may be on either
// side of the focal point, the image could be far ahead or far behind, but it's never close.

import sorn { Equation, Formula, NumberLine, Uncertain }

fn main() {
  line = NumberLine<2>.parse("6/5, 4/3, 3/2, 2, 5/2, 3, 4, 5, 6, 8, 10, 12, 20")

  var known = Map<Text, Uncertain<2>>()
  known["focus"] = line.read("2")
  known["object"] = line.read("[3/2, 3]")
  image = line.evaluate(Formula.parse("1 / (1/focus - 1/object)"), known)
  Console.print("With the object in {line.text(known["object"])}, the image is in:")
  for range in line.ranges(image) { Console.print("  {range}") }
  if image.may_divide_by_zero { Console.print("  or there may be no image at all") }

  // The same equation also works backward, from something that's learned about the image.
  lens = [Equation.parse("1/object + 1/image = 1/focus")]
  for seen in ["(6, 10]", "(-inf, -6)", "[-1, 1]"] {
    known["image"] = line.read(seen)
    if line.narrow(lens, known) is some(narrowed) {
      Console.print("An image in {seen} puts the object in {line.text(narrowed["object"])}")
    } else {
      Console.print("An image in {seen} is impossible")
    }
  }
}
