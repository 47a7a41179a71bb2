// Sorts what each recorder was given into metrics. Several recorders may share a metric, and one
// recorder may serve several.
import big { Nat }
import ./flow { Calls, Findings }
import ./labels { LabelName, absent }
import ./program
import ./recorders { Recorder }
import ./series { Choice, Group }
import ./texts { Texts }
import ./values { Origin, Values, max_listed }
import ./worlds { World, any_has }

part sites

// A recorder that's passed unknown text as a name may record any number of metrics. They're shown
// as one, whose first label is the name.
pub type Name = known(List<u8>) | unknown(function: Text)

// `origin` is where unknown text gets into the label, if any does.
pub data Label { name: LabelName, origin: Origin? }
pub data Metric { name: Name, labels: List<Label>, groups: List<Group> }

const name_label = LabelName.metric_name

// No id is as large as unknown text, so only an unlimited choice takes that in.
spec fn takes_in(choice: Choice, value: Int) -> Bool {
  match choice {
    :unlimited => true
    :listed(ids) => any id in ids { id == value }
  }
}

// The value that a call with these labels gives to one of its metric's. Keys come after ordinary
// labels, and if the call has both, the key's value wins.
spec fn value_of(label: LabelName, labels: [LabelName], pick: [i128]) -> i128 {
  if labels.find_last(label) is some(at) and pick.get(at) is some(value) and value != absent {
    return value
  }

  if labels.find(label) is some(at) and pick.get(at) is some(value) { value } else { absent }
}

// Whether the metric has these labels, and counts this pick of them.
spec fn Metric.counts(self, labels: [LabelName], pick: [i128]) -> Bool {
  opaque
  (every name in labels { @labels.any(label => label.name == name) }) and any group in @groups {
    group.choices.size == @labels.size and every at, label in @labels {
      takes_in(group.choices[at], value_of(label.name, labels, pick))
    }
  }
}

// Returns none if there's no limit.
pub fn Metric.ceiling(self) -> Nat? {
  claim every labels: List<LabelName>, pick: List<i128>, label: LabelName {
    if @counts(labels, pick) and value_of(label, labels, pick) == program.last_id { result is none }
  }

  series.ceiling(@groups, series.labels_except(@labels.size, []))
}

// One way that a metric is recorded. The world has a column for each label, and the last of
// those are keys.
data Site { labels: List<LabelName>, key_count: Size, world: World }
  where labels.size == world.width()

// Whether a value may be this text. Text that has no id is among the unknown.
spec fn stands_for(value: i128, text: [u8], texts: Texts) -> Bool {
  (0 <= value < texts.by_id.size and texts.by_id[Int(value)] == text)
    or (value == program.last_id and not texts.by_id.has(text))
}

spec fn names_of(recorder: Recorder, keys: [LabelName]) -> [LabelName] {
  recorder.labels.map(label => LabelName.named(label.name.bytes)) + keys
}

// Whether a call of the recorder counts toward its metric. If the call passes a name, it counts
// toward each metric that it could name, and if that may be none, toward "any name".
spec fn is_counted(
  metrics: [Metric],
  recorder: Recorder,
  keys: [LabelName],
  call: [i128],
  texts: Texts,
) -> Bool {
  labels = names_of(recorder, keys)
  match recorder.metric {
    :named(name) => any metric in metrics {
      metric.name is :known(known) and known == name.bytes and metric.counts(labels, call)
    }
    :passed(_) => call.size > 0
      and ((every metric in metrics {
        if metric.name is :known(name) and stands_for(call[0], name, texts) {
          metric.counts(labels, call[1..])
        }
      })
        and any metric in metrics {
          match metric.name {
            :known(name) => stands_for(call[0], name, texts)
            :unknown(function) =>
              function == recorder.function and metric.counts([name_label] + labels, call)
          }
        })
  }
}

spec fn has_call(found: [Calls], keys: [LabelName], call: [i128]) -> Bool {
  found.any(calls => calls.keys == keys and calls.world.has(call))
}

// Returns the metrics in order of name, and then those whose names are unknown.
pub fn collect(listed: [Recorder], findings: Findings) -> List<Metric> {
  claim every index, recorder in listed {
    every keys: List<LabelName>, call: List<i128> {
      if findings.recorded.get(index) is some(found) and has_call(found, keys, call) {
        is_counted(result, recorder, keys, call, findings.texts)
      }
    }
  }

  // A metric's series aren't divided between two ceilings.
  claim every j in 0..result.size {
    every i in 0..j {
      if result[j].name is :known(_) { result[i].name != result[j].name }
    }
  }

  var sites = Sites {}
  for index, recorder in listed {
    invariant every earlier in 0..index {
      every keys: List<LabelName>, call: List<i128> {
        if findings.recorded.get(earlier) is some(found) and has_call(found, keys, call) {
          sites.has_call(listed[earlier], keys, call, findings.texts)
        }
      }
    }

    recorded: [Calls] = if findings.recorded.get(index) is some(found) { found } else { [] }
    sites.add(recorder, recorded, findings.texts)
  }

  sites.share_unknown_names(findings.texts)
  sites.metrics()
}

spec fn Metric.counts_all(self, sites: [Site]) -> Bool {
  every site in sites {
    every pick: List<i128> {
      if site.world.has(pick) { @counts(site.labels, pick) }
    }
  }
}

// `listed` has the ordinary labels of the lines that name the metric, even if they're never called.
fn metric_of(take name: Name, sites: [Site], listed: [LabelName]) -> Metric {
  claim result.name == old name
  claim result.counts_all(sites)

  names = label_names(sites, listed)
  var aligned = List<World>()
  for done, site in sites {
    invariant every earlier in sites[..done] {
      every pick: List<i128> {
        if earlier.world.has(pick) { any_has(aligned, in_order(names, earlier.labels, pick)) }
      }
    }

    aligned.append(with_copies_split(site.world).map(world => align(world, site.labels, names)))
  }

  merged = worlds.merge(aligned)
  Metric {
    name,
    labels: List.filled_by(names.size, at => {
      Label { name: names[at], origin: worlds.hull(merged, at).origin }
    }),
    groups: merged.map(group_of),
  }
}

// Returns each label that any of the sites has: the ordinary ones in the order that they're first
// listed, then the other keys in byte order, and then "any key".
fn label_names(sites: [Site], listed: [LabelName]) -> List<LabelName> {
  claim every site in sites {
    every label in site.labels { result.has(label) }
  }

  claim every j in 0..result.size {
    every i in 0..j { result[i] != result[j] }
  }

  var names = List<LabelName>()
  for site in sites {
    for label in site.labels { names.push_unique(label) }
  }

  ordinary = sites.flat_map(site => copy site.labels[..site.labels.size - site.key_count]) + listed
  names.sorted_by(name => {
    bytes: List<u8> = if name is :named(key) { key } else { [] }
    (ordinary.find(name) else ordinary.size, name is :any_key, bytes)
  })
}

spec fn in_order(names: [LabelName], labels: [LabelName], pick: [i128]) -> [i128] {
  names.map(name => value_of(name, labels, pick))
}

// Takes a world with a column for each of `labels`, and returns one with a column for each name.
fn align(world: World, labels: [LabelName], names: [LabelName]) -> World {
  claim every pick: List<i128> {
    if world.has(pick) { result.has(in_order(names, labels, pick)) }
  }

  World.of(names.map(name => label_values(world, labels, name)))
}

fn label_values(world: World, labels: [LabelName], name: LabelName) -> Values {
  claim every pick: List<i128> {
    if world.has(pick) { result.holds(value_of(name, labels, pick)) }
  }

  (some(first), some(last)) =
    (labels.find(name), labels.find_last(name)) else return Values.only(absent)
  keyed = world.values(last)
  if first == last or not keyed.has(absent) { return keyed }
  keyed.without(Values.only(absent)).union(world.values(first))
}

// A group has no way to say that two labels are always equal, so each value gets its own.
fn with_copies_split(world: World) -> List<World> {
  claim every pick: List<i128> { any_has(result, pick) == world.has(pick) }

  var parts: List<World> = [world]
  for column in 0..world.width() {
    if world.root(column) != column and world.values(column).size() * parts.size <= max_listed {
      parts = worlds.split_all(parts, column)
    }
  }

  parts
}

fn group_of(world: World) -> Group {
  claim every pick: List<i128> {
    if world.has(pick) {
      result.choices.size == pick.size
        and every at, value in pick { takes_in(result.choices[at], value) }
    }
  }

  Group { choices: world.columns().map(choice_of) }
}

fn choice_of(texts: Values) -> Choice {
  claim (result is :unlimited) == texts.holds(program.last_id)
  claim if result is :listed(_) {
    every value: i128 { takes_in(result, value) == texts.holds(value) }
  }

  if program.has_unknown_text(texts) { return :unlimited }
  :listed(Set.of(texts.list().map(id => Int(id))))
}
