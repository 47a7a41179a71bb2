// Writes out each metric's ceiling, its labels and the one to drop.
import big { Nat }
import printf
import unicode
import ./flow { Findings }
import ./labels { LabelName }
import ./metrics { Metric }
import ./program { Program }
import ./recorders { Recorder }
import ./series
import ./texts { Texts }

const values_shown = 4

pub fn write(whole: Program, listed: [Recorder], findings: Findings) -> Text {
  var notes = ""
  if not whole.public_recorders.is_empty() {
    names = whole.public_recorders.join(", ")
    notes.add("note: other packages can call {names}, and those calls aren't counted\n")
  }

  if findings.is_simplified {
    notes.add(
      "note: too much work to follow numbers that aren't labels, so a ceiling may be high\n"
    )
  }

  if not findings.blurred.is_empty() {
    functions = Set.of(findings.blurred.map(index => copy whole.functions[index].name))
    names = functions.keys().sorted().join(", ")
    notes.add("note: too many combinations to keep apart in {names}, so a ceiling may be high\n")
  }

  if not whole.left_out.is_empty() {
    names = printf.replace_control_chars(whole.left_out.sorted().join(", "))
    notes.add("note: left out of this build, and not counted: {names}\n")
  }

  var sections = metrics.collect(listed, findings)
    .map(metric => { section(metric, findings.texts, whole.origins) })

  if sections.is_empty() { sections.push("no metric is recorded\n") }
  if not notes.is_empty() { sections.push(notes) }
  sections.join("\n")
}

fn section(metric: Metric, texts: Texts, origins: [Text]) -> Text {
  title = match metric.name {
    :known(name) => printf.replace_control_chars(name.utf8_lossy())
    :unknown(function) => "any name passed to {function}"
  }

  if metric.groups.is_empty() { return "{title}: never recorded\n" }

  var rows = List<List<Text>>()
  for at, label in metric.labels {
    rows.push(
      if series.values_of(metric.groups, at) is some(ids) {
        ["  {shown_name(label.name)}", "{ids.size.with_noun("value")}: {examples(ids, texts)}"]
      } else {
        origin = label.origin else panic("unknown text has an origin")
        ["  {shown_name(label.name)}", "unbounded, from {origins[origin]}"]
      }
    )
  }

  ceiling = metric.ceiling()
  verdict = if ceiling is some(count) { at_most(count) } else { "unbounded" }
  "{title}: {verdict}\n{unicode.format_table(rows, [])}{advice(metric, ceiling)}"
}

fn shown_name(name: LabelName) -> Text {
  match name {
    :metric_name => "the name"
    :any_key => "any key"
    :named(bytes) => {
      text = printf.replace_control_chars(bytes.utf8_lossy())
      if text.is_empty() or text.has(' ') { "\"{text}\"" } else { text }
    }
  }
}

fn at_most(count: Nat) -> Text { "at most {count.decimal().with_commas()} series" }

fn examples(ids: [Int], texts: Texts) -> Text {
  var shown = ids
    .map(id => {
      if id == labels.absent { "absent" } else { "\"{labels.shown_value(texts.text(id))}\"" }
    })
    .sorted()

  if shown.size > values_shown {
    shown.truncate(values_shown)
    shown.push("...")
  }

  shown.join(", ")
}

fn advice(metric: Metric, ceiling: Nat?) -> Text {
  best = series.advice(metric.groups, metric.labels.size) else return ""
  names = best.labels.map(at => shown_name(metric.labels[at].name)).join(" and ")
  if ceiling == best.leaves {
    return "  drop {names}, though no one label saves anything\n"
  }

  "  drop {names} to leave {at_most(best.leaves)}\n"
}
