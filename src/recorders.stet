// Reads the list of functions that record metrics. Each line has a function, a metric and its
// labels, as in `Sink.Count $name device region=event.Region kind=tags[0]` or
// `count $name *labels`. The name before a dot is a type or a package variable.

// Where a value is found in a call: a parameter, one of its arguments if it's variadic, and then
// any fields.
pub data Source { parameter: Text, position: Size? = none, fields: List<Text> = [] }

pub type Metric = named(Text) | passed(Source)
pub data Label { name: Text, source: Source }

pub data Recorder {
  line: Int,
  function: Text,
  metric: Metric,
  labels: List<Label>,
  label_set: Text? = none,  // the parameter that has labels by key
}

pub type Problem =
  | no_metric
  | bad_label(Text)
  | repeated_label(Text)
  | bad_set(Text)
  | second_set(Text)

pub data InvalidLine { line: Int, problem: Problem }

pub fn InvalidLine.message(self) -> Text {
  match @problem {
    :no_metric => "expected a function, a metric and then its labels"
    :bad_label(word) =>
      "expected a parameter, as in device, event.Region or tags[0], but got {word}"
    :repeated_label(name) => "the label {name} is there twice"
    :bad_set(word) => "expected just a parameter after *, as in *labels, but got {word}"
    :second_set(word) => "a line may have one label set, but {word} is a second"
  }
}

pub fn parse(text: Str) -> List<Recorder> {
  var recorders = List<Recorder>()
  for index, line in text.lines() {
    words = line.cut('#').0.words().list()
    if words.is_empty() { continue }
    recorders.push(parse_recorder(index + 1, words) catch problem {
      fail InvalidLine { line: index + 1, problem }
    })
  }

  recorders
}

fn parse_recorder(line: Int, words: [Str]) -> Recorder {
  [function, name, ..] = words else fail Problem.no_metric
  metric: Metric = if name.strip_prefix("$") is some(source) {
    :passed(parse_source(source) else fail Problem.bad_label(name))
  } else {
    :named(name)
  }

  var labels = List<Label>(), label_set: Text? = none
  for word in words[2..] {
    if word.strip_prefix("*") is some(parameter) {
      if not is_name(parameter) { fail Problem.bad_set(word) }
      if label_set is not none { fail Problem.second_set(word) }
      label_set = parameter
      continue
    }

    label = parse_label(word) else fail Problem.bad_label(word)
    if labels.any(other => other.name == label.name) { fail Problem.repeated_label(label.name) }
    labels.push(label)
  }

  Recorder { line, function, metric, labels, label_set }
}

fn parse_label(word: Str) -> Label? {
  (name, source) = word.cut('=')
  if name.is_empty() { return none }
  Label { name, source: try parse_source(source else name) }
}

fn parse_source(text: Str) -> Source? {
  parts = text.split('.').list()
  (parameter, index) = parts[0].cut('[')
  fields: List<Text> = parts[1..].map(field => copy field)
  if not is_name(parameter) or not fields.all(is_name) { return none }
  brackets = index else return Source { parameter, fields }
  position = try (try brackets.strip_suffix("]")).parse_digits(10)
  Source { parameter, position: try Size.of(position), fields }
}

// Go's names may have any letter, and the package has the last word on whether this one exists.
fn is_name(text: Str) -> Bool {
  not text.is_empty() and text.bytes.all(b => b.is_letter() or b.is_digit() or b == '_' or b > 127)
}
