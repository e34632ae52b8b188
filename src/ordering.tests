import graph

type Body = Int where 0 <= it < 7

test "gives the order that the graph library does, or else two bodies on a cycle" (
  pairs: List<(Body, Body)>,
  is_acyclic: Bool,
) {
  var edges = List<(Size, Size)>(), behind = List.filled(7, List<Size>())
  for (a, b) in pairs {
    if a == b { continue }
    (front, back) = if is_acyclic { (max(a, b), min(a, b)) } else { (a, b) }
    edges.push((front, back))
    behind[front].push(back)
  }

  preferred: List<Size> = [3, 6, 0, 1, 5, 2, 4]
  match graph.dependency_order(preferred, edges) {
    :sorted(order) => {
      places = places_for(behind, preferred)
      expect order.map(body => places[body]) == [0, 1, 2, 3, 4, 5, 6]
    }
    :cycle(_) => {
      _ = places_for(behind, preferred) catch cycle {
        // There may be several cycles, and the library doesn't say which one it reports.
        expect edges.has((cycle.body, cycle.other))
        expect graph.strongly_connected_components(preferred, edges)
          .any(group => group.has(cycle.body) and group.has(cycle.other))
        return
      }

      panic("the cycle was missed")
    }
  }
}

test "a very long line needs no deep stack" {
  count = 100_000
  behind = List.filled_by(count, body => if body + 1 < count {
    List.filled(1, Size(body + 1))
  } else {
    []
  })

  places = places_for(behind, List.filled_by(count, body => Size(body)))
  expect places[0] == count - 1 and places[count - 1] == 0
}
