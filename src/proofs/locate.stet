// What the delay tables hold, in the terms that the search's proof needs.
part of locate

spec fn Region.delay(self, patch: Part, part: Part, sensor: Sensor) -> Int {
  Int(@patches.least[sensor][patch]) + Int(@cells[patch][sensor][part])
}

spec fn Region.is_right_for(
  self,
  cabinet: Cabinet,
  region: Part,
  patch: Part,
  sensor: Sensor,
) -> Bool {
  every part in 0..parts {
    @delay(patch, part, sensor)
        == cabinet.delay(Cell { region, patch, part }.center(cabinet), sensor)
      and @delay(patch, part, sensor) <= @patches.greatest[sensor][patch]
  }
}

spec fn Region.is_right(self, cabinet: Cabinet, region: Part) -> Bool {
  every patch in 0..parts {
    every sensor in 0..sensor_count { @is_right_for(cabinet, region, patch, sensor) }
  }
}

spec fn Bounds.enclose(self, region: Region, index: Part) -> Bool {
  every sensor in 0..sensor_count {
    every patch in 0..parts {
      @least[sensor][index] <= region.patches.least[sensor][patch]
        and region.patches.greatest[sensor][patch] <= @greatest[sensor][index]
    }
  }
}

// A cell's misfit, going by the tables.
spec fn Region.misfit(self, lags: Lags, patch: Part, part: Part) -> Int {
  (a, b) = (lags[0] - @delay(patch, part, 0), lags[1] - @delay(patch, part, 1))
  (c, d) = (lags[2] - @delay(patch, part, 2), lags[3] - @delay(patch, part, 3))
  spread(a, b, c, d)
}

spec fn Locator.misfit(self, lags: Lags, cell: Cell) -> Int {
  @regions[cell.region].misfit(lags, cell.patch, cell.part)
}

spec fn capped_delay(dx: Int, dy: Int, speed: Speed) -> Int {
  min(time_over(dx * dx + dy * dy, speed), max_crossing)
}

proof fn cells_line_up(cabinet: Cabinet, cell: Cell) {
  claim cell.center(cabinet).x
    == Cell { ..cell, part: cell.part % split * (split + 1) }.center(cabinet).x
  claim cell.center(cabinet).y
    == Cell { ..cell, part: cell.part / split * (split + 1) }.center(cabinet).y
}
