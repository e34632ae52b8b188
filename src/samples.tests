// Rigs for the tests of every module.
import ./rig { Rig }
import ./rig_file

// Makes a rig from routes such as "log a, oak a horse". The ropes are r1, r2 and so on. Oak and elm
// are anchors ahead, stump is an anchor behind, and any other new name is a block.
pub fn rig_text(routes: Str) -> Text {
  var text = "", listed = Set<Text>()
  for index, route in routes.split(',').list() {
    text.add("rope r{index + 1}: {route.words().list().join(" > ")}\n")
    for name in route.words() {
      if listed.has(name) { continue }
      listed.add(name)
      match name {
        "log" | "horse" => {}
        "oak" | "elm" => text.add("anchor {name}\n")
        "stump" => text.add("anchor stump: behind\n")
        else => text.add("block {name}\n")
      }
    }
  }

  text
}

pub fn rig_of(routes: Str) -> Rig {
  rig_file.parse(rig_text(routes)) catch e { panic("{routes}: {e.message}") }
}

// The routes of `count` runners, each of which doubles the pull on the one before.
pub fn doubling_routes(count: Int) -> Text {
  var routes = "log b1"
  for n in 1..count { routes.add(", oak b{n} b{n + 1}") }
  "{routes}, oak b{count} horse"
}
