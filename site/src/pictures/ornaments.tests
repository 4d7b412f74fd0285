import ../rules/ring { Cups }
import ../rules/shape { Shape }

test "any urn that's at least a unit high can have a handle" (rings: List<(Shape, Cups)>) {
  urn = rings.map(((shape, cups)) => Ring { shape, cups })
  if profile.height(urn) < profile.unit { return }
  expect not handle(profile.of_urn(urn), 1.0).contains("NaN")
}
