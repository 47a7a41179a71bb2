type Word = plays | stalls | outside
type Labels = neither | a | b | a_b | b_a
type Passed = [Word; 3]  // a name, and two labels

// A recorder whose metric is passed if it has none, and its calls. A call may take either of two
// values for its last argument, and may have a key.
type Line { metric: Known?, labels: Labels, calls: List<(Passed, Word, Keyed?)> }
type Keyed { key: KeyName, value: Word, is_optional: Bool }
type KeyName = a | b
type Known = plays | stalls

table label_list(labels: Labels) -> Str {
  :neither => ""
  :a       => "a"
  :b       => "b"
  :a_b     => "a b"
  :b_a     => "b a"
}

fn values_for(word: Word) -> Values {
  if word is :outside { program.Kind.text.anything(0) } else { Values.only(Int(word)) }
}

fn collected(lines: [Line]) -> List<Metric> {
  var list = "", findings = Findings { texts: Texts.of(["plays".bytes, "stalls".bytes]) }
  for index, line in lines {
    list.add("f{index} {line.metric?.name else "$name"} {label_list(line.labels)}\n")
    first = if line.metric is none { 0 } else { 1 }
    findings.recorded[index] = line.calls.map(((words, other, keyed)) => {
      var columns = words[..].map(values_for)
      columns[2] = columns[2].union(values_for(other))
      var calls = Calls {
        world: World.of(columns[first..=label_list(line.labels).words().count()]),
      }

      if keyed is some(Keyed { key, value, is_optional }) {
        lacking = if is_optional { Values.only(absent) } else { Values.empty() }
        calls.world.add(values_for(value).union(lacking))
        calls.keys.push(:named(key.name.bytes))
      }

      calls
    })
  }

  collect(recorders.parse(list), findings)
}

// Writes out each series as the values of a and b. It's none if outside text is in any.
fn model(lines: [Line], metric: Known) -> Set<(Word?, Word?)>? {
  var seen = Set<(Word?, Word?)>()
  for line in lines {
    for (words, other, keyed) in line.calls {
      name = line.metric?.name else words[0].name
      if name != metric.name and name != "outside" { continue }
      for last in [words[2], other] {
        pair: (Word?, Word?) = match line.labels {
          :neither => (none, none)
          :a => (words[1], none)
          :b => (none, words[1])
          :a_b => (words[1], last)
          :b_a => (last, words[1])
        }

        if keyed is some(Keyed { key, value, is_optional }) {
          seen.add(if key is :a { (value, pair.1) } else { (pair.0, value) })
          if not is_optional { continue }
        }

        seen.add(pair)
      }
    }
  }

  if seen.any(pair => pair.0 == :outside or pair.1 == :outside) { none } else { seen }
}

test "recorders that share a metric count each series once, whatever their labels" (
  lines: List<Line>,
) {
  for metric in collected(lines) {
    if metric.name is :known(name) {
      known = Known.from_name(name.utf8_lossy()) else panic("no other name is passed")
      expect metric.ceiling() == model(lines, known).map(seen => Nat.from_u64(u64(seen.size)))
    } else {
      expect metric.ceiling() is none
    }
  }
}

fn key(name: Str) -> LabelName { :named(name.bytes) }

test "ordinary labels come first, then the other keys in byte order, and then any key" {
  var findings = Findings { texts: Texts.of(["".bytes]) }
  keys = [LabelName.any_key, key("b"), key("idle"), key("Z"), key("x"), key(""), key("any key")]
  findings.recorded[1] = [Calls { world: World.of(List.filled(keys.size, Values.only(0))), keys }]
  findings.recorded[2] = [Calls { world: World.of(List.filled(2, Values.only(0))) }]
  [metric] = collect(recorders.parse("f plays x idle never\ng plays\nh plays y x"), findings)
    else panic("one metric is listed")
  expect metric.labels.map(label => label.name)
    == ["y", "x", "idle", "", "Z", "any key", "b"].map(key) + [LabelName.any_key]
}
