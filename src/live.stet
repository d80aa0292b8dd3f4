// A game on a real wall, which is heard as its samples come in.
import ./cabinet { before_game, block_micros }
import ./echoes { Edges }
import ./levels { Gauge }
import ./listener { Listener }
import ./locate { Locator }
import ./recording { Batch }
import ./referee { Call, Referee, has_given }
import ./scene { Scene }
import ./splicer { Splicer }

pub type Live {
  pub readonly referee: Referee,
  gauge: Gauge,
  splicer: Splicer = Splicer(),
  listener: Listener,
  // Every call that's made by this time has been given.
  pub readonly played_until: Int = 0,
}
  // The controller is done with every onset that a hit has had, so the next can't share one.
  claim has_given(@listener.dispatcher.controller, @referee.judged, before_game, Int.max_value())
  claim @listener.dispatcher.controller.locator.cabinet == @referee.scene.cabinet

pub fn Live.new(scene: Scene, locator: Locator, edges: Edges) -> Live {
  proved require locator.cabinet == scene.cabinet
  claim result.referee.game.balls_left == scene.balls and result.referee.game.score == 0

  Live {
    referee: Referee(scene),
    gauge: Gauge(scene.cabinet.noise_peak),
    listener: Listener(locator, edges),
  }
}

// Takes the recording's next batch, and announces the calls that are made by its end.
pub fn Live.hear<E>(edit self, batch: Batch, announce: fn(Call) fails E) fails E {
  claim if succeeds {
    @listener.dispatcher.controller.owes_nothing_before(batch.until + 1)
  }

  @gauge.pass(batch, (departures, _) => {
    @splicer.pass(departures, rows => {
      for sensor, row in rows { @listener.hear(sensor, [row]) }
    })
  })

  // Onsets become known only as a block ends, so until then an unfinished row can wait.
  if @splicer.unfinished is some(rows) and batch.until.round_down(block_micros) > @played_until {
    for sensor, row in rows { @listener.glimpse(sensor, row, batch.until) }
  }

  while @listener.decide(batch.until, @splicer.gaps) is some(ruling) {
    announce(@referee.judge(ruling))
  }

  @played_until = batch.until
}
