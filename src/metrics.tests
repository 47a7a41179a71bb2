type Word = plays | stalls | outside
type Labels = neither | a | b | a_b | b_a
type Passed = [Word; 3]  // a name, and two labels

// A recorder whose metric is passed if it has none, and its calls. A call may take either of two
// values for its last argument.
type Line { metric: Known?, labels: Labels, calls: List<(Passed, Word)> }
type Known = plays | stalls

table label_list(labels: Labels) -> Str {
  :neither => ""
  :a       => "a"
  :b       => "b"
  :a_b     => "a b"
  :b_a     => "b a"
}

fn values_for(word: Word) -> Values {
  if word is :outside { program.Kind.text.anything(0) } else { Values.only(Int(word)) }
}

fn collected(lines: [Line]) -> List<Metric> {
  var list = "", findings = Findings { texts: Texts.of(["plays".bytes, "stalls".bytes]) }
  for index, line in lines {
    list.add("f{index} {line.metric?.name else "$name"} {label_list(line.labels)}\n")
    first = if line.metric is none { 0 } else { 1 }
    findings.recorded[index] = line.calls.map(((words, other)) => {
      var columns = words[..].map(values_for)
      columns[2] = columns[2].union(values_for(other))
      World.of(columns[first..=label_list(line.labels).words().count()])
    })
  }

  collect(recorders.parse(list), findings)
}

// Writes out each series as the values of a and b. It's none if outside text is in any.
fn model(lines: [Line], metric: Known) -> Set<(Word?, Word?)>? {
  var seen = Set<(Word?, Word?)>()
  for line in lines {
    for (words, other) in line.calls {
      name = line.metric?.name else words[0].name
      if name != metric.name and name != "outside" { continue }
      for last in [words[2], other] {
        pair: (Word?, Word?) = match line.labels {
          :neither => (none, none)
          :a => (words[1], none)
          :b => (none, words[1])
          :a_b => (words[1], last)
          :b_a => (last, words[1])
        }

        if pair.0 == :outside or pair.1 == :outside { return none }
        seen.add(pair)
      }
    }
  }

  seen
}

test "recorders that share a metric count each series once, whatever their labels" (
  lines: List<Line>,
) {
  for metric in collected(lines) {
    if metric.name is :known(name) {
      known = Known.from_name(name.utf8_lossy()) else panic("no other name is passed")
      expect metric.ceiling() == model(lines, known).map(seen => Nat.from_u64(u64(seen.size)))
    } else {
      expect metric.ceiling() is none
    }
  }
}
