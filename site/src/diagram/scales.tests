fn at(depth: Depth, take grains: List<Int> = []) -> Level {
  Level { depth, slide_count: 1, grains, total: 100 }
}

test "every depth is on the axis, which has a handful of labels" (depths: List<Depth>) {
  axis = DepthAxis(depths.sorted().map(depth => at(depth)))
  expect depths.all(depth => top <= axis.y(depth) <= axis.bottom())
  expect 1 <= (axis.last - axis.first) / axis.step <= 11
}

test "columns share one scale, but a share that's far over 100% doesn't crowd out the rest" {
  columns = Scales([at(0, [19, 0, 81, 5000])], 4, 100).plants.values()
  expect columns.map(column => column.most) == [20, 90, 5000]
  expect columns.map(column => (column.width / columns[0].width).to_fixed(2))
    == ["1.00", "4.50", "5.00"]
}
