test "the vine is a tree that has every kind of organ" {
  vine = grow()
  expect vine.sites.size == vine.network.nodes.size
  expect vine.stems.size == vine.network.veins.size == vine.sites.size - 1
  expect vine.all(:fruit).size == 8 and vine.all(:tuber).size == 4 and vine.all(:root).size == 7
  for tint in Tint.all {
    expect vine.all(:leaf).count(leaf => vine.sites[leaf].tint == tint) >= 4
  }
}

test "each stem runs between the two nodes that its vein joins" {
  vine = grow()
  for id, vein in vine.network.veins {
    expect vine.stems[id].curve.start == vine.sites[vein.from].at
    expect vine.stems[id].curve.end == vine.sites[vein.to].at
  }
}

test "leaves and fruit are in the air, and roots and tubers are in the soil" {
  vine = grow()
  for id, site in vine.sites {
    if vine.organ(id) == :joint { continue }
    at = site.center()
    expect (at.y > sinkhole.floor_y(at.x)) == (vine.organ(id) is :root | :tuber)
    expect at.x.abs() + site.size / 2 < min(sinkhole.half_width(at.y), sinkhole.stage.size.x / 2)
    expect vine.network.nodes[id].veins.size == 1
  }
}

test "no stem is hidden by the older ones, which are drawn over it" {
  stems = grow().stems
  for id, stem in stems {
    points = List.filled_by(11, k => stem.curve.at(F32(k) / 10))
    in_view = points.count(
      point => stems[..id].all(older => older.curve.nearest_to(point).distance > older.start_radius)
    )
    expect in_view >= 3
  }
}
