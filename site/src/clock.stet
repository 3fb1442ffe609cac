// The time that the countdowns go by.
pub var now = Clock.now()

task tick {
  loop {
    await sleep(1s)
    @now = Clock.now()
  }
}

// The time to record for an event. The page's own time catches up, so no event is in its future.
pub fn stamp() -> Moment {
  @now = Clock.now()
  @now
}
