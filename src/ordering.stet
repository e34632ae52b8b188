// Stands bodies in a line, so that each is ahead of those that have to be behind it. The graph
// library can do that too, but nothing proves that the cycles it reports are real.
import ./linear { Vector, entry }

// Each of these two bodies would have to stand ahead of the other.
pub data Cycle { body: Size, other: Size }

type Mark = unseen | on_path(depth: Size) | placed(place: Int)

// A body that's waiting for those behind it, of which the first `done` have their places.
data Visit { body: Size, done: Size }

pub spec fn is_in_order(places: [Int], behind: [List<Size>]) -> Bool {
  every body, others in behind {
    every other in others { entry(places, other) < entry(places, body) }
  }
}

// A depth-first search. Each body on `path` has to stand behind the one before it.
type Search { behind: [List<Size>], marks: List<Mark>, path: List<Visit> = [], next_place: Int = 0 }
  claim @marks.size == @behind.size
  claim every others in @behind {
    every other in others { other < @behind.size }
  }
  claim every body, mark in @marks {
    if mark is :placed(place) {
      place < @next_place
        and every other in @behind[body] { @marks[other] is :placed(lower) and lower < place }
    }
  }
  claim every body, mark in @marks {
    if mark is :on_path(depth) { depth < @path.size and @path[depth].body == body }
  }
  claim every depth, visit in @path {
    visit.body < @marks.size
      and @marks[visit.body] == :on_path(Size(depth))
      and visit.done <= @behind[visit.body].size
      and every at in 0..visit.done { @marks[@behind[visit.body][at]] is :placed(_) }
  }
  claim every depth in 1..@path.size { @behind[@path[depth - 1].body].has(@path[depth].body) }
  claim @next_place == @marks.count(mark => mark is :placed(_))

// Each step lowers one of these three, and raises none that comes before it.
spec fn Search.unplaced(self) -> Int { @marks.size - @next_place }

spec fn Search.unseen(self) -> Int { @marks.count(mark => mark == :unseen) }

spec fn Search.left_to_try(self) -> Int {
  if @path.last() is some(last) { @behind[last.body].size - last.done } else { 0 }
}

fn Search.enter(edit self, body: Size) {
  proved require body < @marks.size and @marks[body] == :unseen
  proved require if @path.last() is some(last) { @behind[last.body].has(body) }

  @marks[body] = :on_path(@path.size)
  @path.push(Visit { body, done: 0 })
}

// Takes one step from the body at the end of the path.
fn Search.step(edit self) {
  proved require not @path.is_empty()
  claim @behind == old @behind
  claim every body, mark in old @marks { mark == :unseen or @marks[body] != :unseen }
  claim if fails Cycle(cycle) { cycle.body < @behind.size and cycle.other < @behind.size }
  claim every places: Vector {
    if is_in_order(places.entries, @behind) { succeeds }
  }

  last = @path.size - 1
  Visit { body, done } = @path[last]
  other = @behind[body].get(done) else {
    _ = @path.pop()
    @marks[body] = :placed(@next_place)
    @next_place += 1
    return
  }

  match @marks[other] {
    :unseen => @enter(other)
    :placed(_) => @path[last].done += 1
    :on_path(depth) => {
      prove every places: Vector { not is_in_order(places.entries, @behind) } by {
        if is_in_order(places.entries, @behind) {
          path_leads_back(self, places.entries, depth, last)
        }
      }

      fail Cycle { body: other, other: @path[min(depth + 1, last)].body }
    }
  }
}

proof fn path_leads_back(search: Search, places: [Int], from: Int, to: Int) {
  require is_in_order(places, search.behind), 0 <= from <= to < search.path.size
  claim entry(places, search.path[to].body) <= entry(places, search.path[from].body)

  if from < to { path_leads_back(search, places, from, to - 1) }
}

// Returns a place for each body, or fails if there's no such order. `behind` lists for each body
// those that have to stand behind it. Where that leaves a choice, they follow `preferred`.
pub fn places_for(behind: [List<Size>], preferred: [Size]) -> List<Int> {
  proved require every others in behind {
    every other in others { other < behind.size }
  }

  proved require every body in preferred { body < behind.size }
  proved require every body in 0..behind.size { preferred.has(Size(body)) }
  claim never panics
  claim terminates
  claim if succeeds { result.size == behind.size and is_in_order(result, behind) }
  claim every places: Vector {
    if is_in_order(places.entries, behind) { succeeds }
  }

  claim if fails Cycle(cycle) { cycle.body < behind.size and cycle.other < behind.size }

  var search = Search { behind, marks: List.filled(behind.size, Mark.unseen) }
  for at, body in preferred {
    invariant search.behind == behind and search.path.is_empty()
    invariant every earlier in 0..at { search.marks[preferred[earlier]] != :unseen }

    if search.marks[body] == :unseen { search.enter(body) }
    while not search.path.is_empty() {
      decreases (search.unplaced(), search.unseen(), search.left_to_try())
      invariant search.behind == behind
      invariant every earlier in 0..=at { search.marks[preferred[earlier]] != :unseen }

      search.step()
    }
  }

  prove every mark in search.marks { mark is :placed(_) }
  search.marks.map(mark => {
    :placed(place) = mark else panic("every body has been placed")
    place
  })
}
