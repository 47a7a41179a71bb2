import ./samples

// Returns the name of each function that would be followed, and how many slots it starts with.
fn followed(source: Str) -> List<(Text, Size)> {
  whole = samples.lowered(source)
  var found = List<(Text, Size)>()
  for index, planned in plan(whole) {
    if index > 0 and planned.blocks.first() is some(first) {
      found.push((whole.functions[index].name, first.entry.size))
    }
  }

  found
}

test "only the functions and parameters that reach a label are followed" {
  expect followed(`
    func Play(device, title string) { log(title); note(same(device), title) }
    func Search(query string) { log(same(query)) }
    func same(text string) string { return text }
    func note(device, title string) { record(device, "") }
    func log(text string) {}
    `)
    == [("Play", 1), ("same", 1), ("note", 1)]
}

// Each step costs as much as there are slots to track, so these have to stay few in a long
// function.
fn most_slots(source: Str) -> Size {
  steps = plan(samples.lowered(source)).flat_map(each => each.blocks.flat_map(block => block.steps))
  steps.map(planned => planned.after.size).max() else panic("something is recorded")
}

test "a longer table has no more slots to track, whatever its items are" {
  (kind, lookup) = each(
    ("[]string", "table[n]"),
    ("[...]string", "table[n]"),
    ("map[int]string", "table[n]"),
    ("[][]string", "table[n][0]"),
    ("map[int]struct\{ name string }", "table[n].name"),
  )

  text = each("name", "names[1]", `name + "x"`, "same(name)")
  item = if lookup == "table[n]" { copy text } else { "\{{text}}" }
  [short, long] = [2, 20].map(size => {
    rows = List.filled_by(size, key => "{key}: {item}").join(", ")
    most_slots("""
      var name, names = "tv", []string\{"tv", "web"}
      func same(text string) string \{ return text }
      var table = {kind}\{{rows}}
      func Play(n int) \{ record({lookup}, "") }
      """)
  }) else panic("there are two sizes")

  expect long == short
}
