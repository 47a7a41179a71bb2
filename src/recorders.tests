test "a line has a function, a metric and labels" {
  expect parse("# Playback\n\nrecordStart  starts\tdevice  # one label\r\n") == [
    Recorder {
      line: 3,
      function: "recordStart",
      metric: :named("starts"),
      labels: [Label { name: "device", source: Source { parameter: "device" } }],
    },
  ]
}

test "a name or a label can come from a field or a variadic argument" {
  expect parse("Sink.Count $c.name kind=tags[1].Value") == [
    Recorder {
      line: 1,
      function: "Sink.Count",
      metric: :passed(Source { parameter: "c", fields: ["name"] }),
      labels: [
        Label {
          name: "kind",
          source: Source { parameter: "tags", position: 1, fields: ["Value"] },
        },
      ],
    },
  ]
}

expect parse("\nrecord") fails InvalidLine { line: 2, problem: :no_metric }
expect parse("f m a a=b") fails InvalidLine { line: 1, problem: :repeated_label("a") }

test "a label that can't be read is refused" {
  word = each("=a", "a=", "a.", "a,b", "a[", "a[-1]", "a[1]b", "a.b[0]", "a[99999999999999999999]")
  expect parse("f m {word}") fails InvalidLine { line: 1, problem: :bad_label(_) }
}

test "a line may have one label set, among its ordinary labels" {
  [recorder] = parse("count $name device *labels region") else panic("there's one line")
  expect recorder.label_set == "labels"
  expect recorder.labels.map(label => label.name) == ["device", "region"]
  expect parse("f m *a b *c") fails InvalidLine { line: 1, problem: :second_set("*c") }
}

test "only a parameter may come after a star" {
  word = each("*", "**a", "*a.b", "*a[0]", "*a=b", "*$a")
  expect parse("f m {word}") fails InvalidLine { line: 1, problem: :bad_set(_) }
}

test "no list makes the parser panic" (text: Text) {
  _ = parse(text) catch _ { [] }
}
