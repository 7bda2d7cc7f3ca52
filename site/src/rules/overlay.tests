import ./sketches { chart_of, snapshot_of }

test "on a blank map, a snapshot fits everywhere and every way round" {
  expect fitting(snapshot_of("T~= R~= R~T"), Chart(5)).size == 3 * 3 * 4
}

test "a windmill on the map's edge leaves a snapshot of it one or two places" {
  chart = chart_of("..X.. ..... ..... ..... .....")
  expect fitting(snapshot_of("TT~ XR~ =R~"), chart) == [Placement { x: 2, y: 1, turn: 1 }]
  expect fitting(snapshot_of("XT~ TR~ =R~"), chart)
    == [Placement { x: 1, y: 1, turn: 1 }, Placement { x: 3, y: 1, turn: 0 }]
}

test "detail on the map shrinks an overlay" {
  chart = chart_of("..XR. ..... ..... ..... .....")
  expect fitting(snapshot_of("XT~ TR~ =R~"), chart) == [Placement { x: 1, y: 1, turn: 1 }]
}

fn along_top(columns: [Int]) -> Overlay { columns.map(x => Placement { x, y: 1 }) }

test "reach is passed on both forward and backward" {
  var overlays: List<Overlay> = [along_top([1]), along_top([1, 2, 3, 4]), along_top([1, 5, 6])]
  keep_within_reach(edit overlays)
  expect overlays == [along_top([1]), along_top([2, 3]), along_top([1, 5])]

  overlays[2] = along_top([5])
  keep_within_reach(edit overlays)
  expect overlays[1] == along_top([3])
}

test "what's left in reach is just what some whole flight uses" (
  first: Overlay,
  second: Overlay,
  third: Overlay,
) {
  var flights = List<[Placement; 3]>()
  for a in first {
    for b in second {
      for c in third {
        if is_flight([a, b, c]) { flights.push([a, b, c]) }
      }
    }
  }

  given = [first, second, third]
  var overlays: List<Overlay> = [first, second, third]
  keep_within_reach(edit overlays)
  for i in 0..3 {
    expect overlays[i] == given[i].filter(place => flights.any(flight => flight[i] == place))
  }
}
