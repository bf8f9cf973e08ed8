type Pick = Int where 0 <= it <= 2

// These are in a statement's order.
const names: List<Text?> = [none, "Z", "a"]

data Part { contractor: Pick, truck: Pick, shovel: Pick, dump: Pick, tenths: Pick }

fn Part.line(self) -> Line {
  Line {
    contractor: names[@contractor],
    truck: "T{@truck}",
    shovel: names[@shovel],
    dump: "D{@dump}",
    loads: 1,
    tonnes: Tonnes.units(@tenths),
  }
}

fn Line.rank(self) -> (Int, Text, Int, Text) {
  (some(contractor), some(shovel)) =
    (names.find(@contractor), names.find(@shovel)) else panic("they're among the names")
  (contractor, @truck, shovel, @dump)
}

test "lines and changes are in order, with no heading twice and none that comes to nothing" (
  kept: List<Part>,
  lost: List<Part>,
  gained: List<Part>,
) {
  (signed, today) =
    (add_up((kept + lost).map(it => it.line())), add_up((gained + kept).map(it => it.line())))
  for list in [today, changes(signed, today)] {
    for index in 1..list.size { expect list[index - 1].rank() < list[index].rank() }
    expect list.all(line => (line.loads, line.tonnes.units) != (0, 0))
  }
}

test "a load that's only weighed differently is a change" {
  line = Line { contractor: none, truck: "A", shovel: none, dump: "waste", loads: 1, tonnes: 200 }
  expect changes([line], [Line { ..line, tonnes: 199.5 }])
    == [Line { ..line, loads: 0, tonnes: -0.5 }]
}
