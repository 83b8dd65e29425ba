test "an hour's shirts take exactly an hour, at each of any speeds" (speeds: List<Speed>) {
  scale = Scale(Set.of(speeds))
  for speed in speeds {
    expect scale.per_shirt(speed).mul_int(speed) == scale.ticks(1h)
  }
}

test "a scale can have every speed at once, and only rounds a time down to show it" {
  scale = Scale(Set.of(List.filled_by(3_595, i => Speed(6 + i))))
  time = scale.per_shirt(3_593).mul_int(3_593)
  expect scale.duration(time) == 1h
  expect scale.duration(time.sub_int(1)) == 1h - 1us
}
