import ./testing/drives { Drive }
import ./testing/hourly { whole_history }

test "readings from before a silence don't outvote a brief weight at a shovel" {
  drive = Drive {}.stand(600, "S1", 155).silent(300).stand(20, "S1", 145).travel(300, 145)
  expect drive.timeline().filter(it => it.span.has(900)).map(it => (it.phase, it.site))
    == [(:stopped, some("S1"))]
}

test "a truck waits for its shovel until it's 75% full, however small the step that fills it" {
  short = Drive {}.travel(60, 0).stand(10 * each(20..=90), "S1", 145)
  whole = whole_history(short.stand(each(60, 600), "S1", 150).travel(300, 150))
  expect whole.during(Span { start: 0, end: 86_400 })
      .filter(it => it.phase is :stopped and it.site is some("S1"))
      .map(it => it.span)
    == [Span { start: 180, end: short.now }]
}
