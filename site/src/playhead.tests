expect [0, 65, 180].map(minute => time_of_day(minute)) == ["18:00", "19:05", "21:00"]

test "the clock runs to high water, rests, and ebbs back to the siren" {
  var playhead = Playhead()
  playhead.advance(10.5, 100)
  expect playhead.next_minute() == 9
  playhead.advance(500.0, 100)
  playhead.advance(14.0, 100)
  expect playhead.is_at_high_water()
  playhead.advance(1.0, 100)
  playhead.advance(1.0, 100)
  expect (playhead.next_minute(), playhead.open_minute()) == (110, 0)
  playhead.advance(2.0, 100)
  expect playhead.minute == 0.0 and not playhead.is_ebbing
}

test "a paused clock stands still, and a quiet one hurries" {
  var playhead = Playhead()
  playhead.jump_to(101)
  playhead.is_paused = true
  playhead.advance(1.0, 100)
  expect playhead.next_minute() == 101
  playhead.is_paused = false
  playhead.advance(1.0, 100)
  expect playhead.next_minute() == 105
}

test "a clock that's scrubbed reads that minute, and changes take effect from it" {
  is_paused = each(false, true)
  for minute in 0..=high_water {
    var playhead = Playhead { is_paused }
    playhead.scrub_to(minute)
    playhead.advance(1.2, high_water)
    expect (playhead.next_minute(), playhead.open_minute()) == (minute, minute)
    expect playhead.is_at_high_water() == (minute == high_water)
  }
}
