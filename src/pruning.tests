import ./samples

// Returns the name of each function that would be followed, and how many slots it starts with.
fn followed(source: Str) -> List<(Text, Size)> {
  whole = samples.lowered(source)
  var found = List<(Text, Size)>()
  for index, planned in plan(whole) {
    if index > 0 and planned.blocks.first() is some(first) {
      found.push((whole.functions[index].name, first.entry.size))
    }
  }

  found
}

test "only the functions and parameters that reach a label are followed" {
  expect followed(`
    func Play(device, title string) { log(title); note(same(device), title) }
    func Search(query string) { log(same(query)) }
    func same(text string) string { return text }
    func note(device, title string) { record(device, "") }
    func log(text string) {}
    `)
    == [("Play", 1), ("same", 1), ("note", 1)]
}
