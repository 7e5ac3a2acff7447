import ./samples { at, directory_of, domain }

test "an outline keeps only the targets that lead to another entry, or to the owner" {
  var own = directory_of(["old"]), outline = Outline()
  own.granted.add(domain("late"))
  stored = directory_of([
    "shop",
    "store = shop",
    "till@shop #1",
    "*@shop > till@store",
    "all@shop > x@far ghost@store ann@old bo@late",
  ])
  outline.add(stored, own)

  expect outline.onward_from(at("all@shop")) == ["*@shop", "ann@old", "bo@late"].map(at)
  expect outline.onward_from(at("*@shop")) == [at("till@shop")]
  expect outline.onward_from(at("till@shop")).is_empty()
  expect outline.handler_of(at("all@store")) == at("all@shop")
  expect outline.handler_of(at("x@far")) is none
}
