// What the delay tables hold, in the terms that the search's proof needs.
part of locate

spec fn Region.delay(self, patch: Part, part: Part, sensor: Sensor) -> Int {
  Int(@patches.least[sensor][patch]) + Int(@cells[patch][sensor][part])
}

spec fn Region.is_right_for(
  self,
  cabinet: Cabinet,
  region: Part,
  patch: Part,
  sensor: Sensor,
) -> Bool {
  every part in 0..parts {
    @delay(patch, part, sensor)
        == cabinet.delay(Cell { region, patch, part }.center(cabinet), sensor)
      and @delay(patch, part, sensor) <= @patches.greatest[sensor][patch]
  }
}

spec fn Region.is_right(self, cabinet: Cabinet, region: Part) -> Bool {
  every patch in 0..parts {
    every sensor in 0..sensor_count { @is_right_for(cabinet, region, patch, sensor) }
  }
}

spec fn Bounds.enclose(self, region: Region, index: Part) -> Bool {
  every sensor in 0..sensor_count {
    every patch in 0..parts {
      @least[sensor][index] <= region.patches.least[sensor][patch]
        and region.patches.greatest[sensor][patch] <= @greatest[sensor][index]
    }
  }
}

// A cell's misfit, going by the tables.
spec fn Region.misfit(self, lags: Lags, patch: Part, part: Part) -> Int {
  (a, b) = (lags[0] - @delay(patch, part, 0), lags[1] - @delay(patch, part, 1))
  (c, d) = (lags[2] - @delay(patch, part, 2), lags[3] - @delay(patch, part, 3))
  spread(a, b, c, d)
}

spec fn Locator.misfit(self, lags: Lags, cell: Cell) -> Int {
  @regions[cell.region].misfit(lags, cell.patch, cell.part)
}

spec fn capped_delay(dx: Int, dy: Int, speed: Speed) -> Int {
  min(time_over(dx * dx + dy * dy, speed), max_crossing)
}

proof fn cells_line_up(cabinet: Cabinet, cell: Cell) {
  claim cell.center(cabinet).x
    == Cell { ..cell, part: cell.part % split * (split + 1) }.center(cabinet).x
  claim cell.center(cabinet).y
    == Cell { ..cell, part: cell.part / split * (split + 1) }.center(cabinet).y
}

spec fn Region.patch_has_none_below(self, lags: Lags, patch: Part, limit: Int) -> Bool {
  every part in 0..parts { @misfit(lags, patch, part) >= limit }
}

spec fn Region.has_none_below(self, lags: Lags, limit: Int) -> Bool {
  every patch in 0..parts { @patch_has_none_below(lags, patch, limit) }
}

spec fn Bounds.least_misfit(self, lags: Lags, part: Part) -> Int {
  Bounds { least, greatest } = self
  latest = max(
    max(lags[0] - greatest[0][part], lags[1] - greatest[1][part]),
    max(lags[2] - greatest[2][part], lags[3] - greatest[3][part]),
  )

  earliest = min(
    min(lags[0] - least[0][part], lags[1] - least[1][part]),
    min(lags[2] - least[2][part], lags[3] - least[3][part]),
  )

  latest - earliest
}

proof fn patch_is_bounded(locator: Locator, lags: Lags, region: Part, patch: Part) {
  spec tables = locator.regions[region]
  claim tables.patch_has_none_below(lags, patch, tables.patches.least_misfit(lags, patch))
  claim tables.patches.least_misfit(lags, patch) >= locator.bounds.least_misfit(lags, region)
}

proof fn region_is_bounded(locator: Locator, lags: Lags, region: Part) {
  claim locator.regions[region].has_none_below(lags, locator.bounds.least_misfit(lags, region))
}

spec fn cell_under(cabinet: Cabinet, place: Point) -> Cell {
  column = min(place.x * cells_per_side / cabinet.width, cells_per_side - 1)
  row = min(place.y * cells_per_side / cabinet.height, cells_per_side - 1)
  Cell {
    region: row / parts * split + column / parts,
    patch: row / split % split * split + column / split % split,
    part: row % split * split + column % split,
  }
}
