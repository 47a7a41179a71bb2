// Sorts what each recorder was given into metrics. Several recorders may share a metric, and one
// recorder may serve several.
import ./flow { Findings }
import ./program
import ./recorders { Recorder }
import ./series { Choice, Group }
import ./values { Origin, Values, max_listed }
import ./worlds { World, any_has }

// A recorder that's passed unknown text as a name may record any number of metrics. They're shown
// as one, whose first label is the name.
pub type Name = known(List<u8>) | unknown(function: Text)

// `origin` is where unknown text gets into the label, if any does.
pub data Label { name: Text, origin: Origin? }
pub data Metric { name: Name, labels: List<Label>, groups: List<Group> }

// The value of a label that one of a metric's recorders doesn't have.
pub const absent = -1

// No id is as large as unknown text, so only an unlimited choice takes that in.
spec fn takes_in(choice: Choice, value: Int) -> Bool {
  match choice {
    :unlimited => true
    :listed(ids) => any id in ids { id == value }
  }
}

// The value that a recorder with these labels gives to one of its metric's.
spec fn value_of(label: Text, labels: [Text], pick: [i128]) -> i128 {
  if labels.find(label) is some(at) and pick.get(at) is some(value) { value } else { absent }
}

// Whether the metric has these labels, and counts this pick of them.
spec fn Metric.counts(self, labels: [Text], pick: [i128]) -> Bool {
  (every name in labels { @labels.any(label => label.name == name) }) and any group in @groups {
    group.choices.size == @labels.size and every at, label in @labels {
      takes_in(group.choices[at], value_of(label.name, labels, pick))
    }
  }
}

// One way that a metric is recorded. The world has a column for each label.
data Site { labels: List<Text>, world: World }

// Returns the metrics in order of name, and then those whose names are unknown.
pub fn collect(listed: [Recorder], findings: Findings) -> List<Metric> {
  var named = Map<List<u8>, List<Site>>(), unnamed = List<(Text, List<Site>)>()
  for index, recorder in listed {
    labels = recorder.labels.map(label => copy label.name)
    recorded: [World] = if findings.recorded.get(index) is some(found) { found } else { [] }
    if recorder.metric is :named(name) {
      named.get_or_insert(name.bytes, []).append(recorded.map(world => Site { labels, world }))
      continue
    }

    var open = List<Site>()
    for world in recorded {
      site = Site { labels: ["the name"] + labels, world }
      if program.has_unknown_text(world.values(0)) {
        open.push(site)
        continue
      }

      for id in world.values(0).list() {
        named.get_or_insert(findings.texts.text(id), []).push(site.under_name(id))
      }
    }

    if not open.is_empty() { unnamed.push((recorder.function, open)) }
  }

  // A name that's unknown text may be any of the known ones too.
  for name, edit sites in named {
    id = findings.texts.find(name).map(known => i128(known)) else program.last_id
    for (_, open) in unnamed {
      for site in open {
        if site.world.values(0).has(id) { sites.push(site.under_name(id)) }
      }
    }
  }

  named.keys().sorted().map(name => metric_of(:known(name), named[name]))
    + unnamed.map(((function, sites)) => metric_of(:unknown(function), sites))
}

// Takes a site whose first label is the metric's name, and returns its part for just one name.
fn Site.under_name(self, id: i128) -> Site {
  claim result.labels == @labels[1..]
  claim every pick: List<i128> {
    if @world.has(pick) and pick.size == @labels.size and pick[0] == id {
      result.world.has(pick[1..])
    }
  }

  world = @world.narrowed(0, Values.only(id)) else panic("the site may have this name")
  columns = List.filled_by(@labels.size - 1, at => Size(at + 1))
  prove every pick: List<i128> {
    if pick.size == @labels.size { worlds.selected(pick, columns) == pick[1..] }
  }

  Site { labels: @labels[1..], world: world.select(columns) }
}

fn metric_of(take name: Name, sites: [Site]) -> Metric {
  claim result.name == old name
  claim every site in sites {
    every pick: List<i128> {
      if site.world.has(pick) { result.counts(site.labels, pick) }
    }
  }

  names = label_names(sites)
  var aligned = List<World>()
  for done, site in sites {
    invariant every earlier in sites[..done] {
      every pick: List<i128> {
        if earlier.world.has(pick) { any_has(aligned, in_order(names, earlier.labels, pick)) }
      }
    }

    aligned.append(with_copies_split(site.world).map(world => align(world, site.labels, names)))
  }

  merged = worlds.merge(aligned)
  Metric {
    name,
    labels: List.filled_by(names.size, at => {
      Label { name: names[at], origin: worlds.hull(merged, at).origin }
    }),
    groups: merged.map(group_of),
  }
}

// Returns each label that any of the sites has, in the order that they're first listed.
fn label_names(sites: [Site]) -> List<Text> {
  claim every site in sites {
    every label in site.labels { result.has(label) }
  }

  claim every j in 0..result.size {
    every i in 0..j { result[i] != result[j] }
  }

  var names = List<Text>()
  for site in sites {
    for label in site.labels { names.push_unique(label) }
  }

  names
}

spec fn in_order(names: [Text], labels: [Text], pick: [i128]) -> [i128] {
  names.map(name => value_of(name, labels, pick))
}

// Takes a world with a column for each of `labels`, and returns one with a column for each name.
fn align(world: World, labels: [Text], names: [Text]) -> World {
  claim every pick: List<i128> {
    if world.has(pick) { result.has(in_order(names, labels, pick)) }
  }

  World.of(names.map(name => {
    if labels.find(name) is some(at) { copy world.values(at) } else { Values.only(absent) }
  }))
}

// A group has no way to say that two labels are always equal, so each value gets its own.
fn with_copies_split(world: World) -> List<World> {
  claim every pick: List<i128> { any_has(result, pick) == world.has(pick) }

  var parts: List<World> = [world]
  for column in 0..world.width() {
    invariant every pick: List<i128> { any_has(parts, pick) == world.has(pick) }

    if world.root(column) != column and world.values(column).size() * parts.size <= max_listed {
      parts = worlds.split_all(parts, column)
    }
  }

  parts
}

fn group_of(world: World) -> Group {
  claim every pick: List<i128> {
    if world.has(pick) {
      result.choices.size == pick.size
        and every at, value in pick { takes_in(result.choices[at], value) }
    }
  }

  Group { choices: world.columns().map(choice_of) }
}

fn choice_of(texts: Values) -> Choice {
  claim (result is :unlimited) == texts.holds(program.last_id)
  claim if result is :listed(_) {
    every value: i128 { takes_in(result, value) == texts.holds(value) }
  }

  if program.has_unknown_text(texts) { return :unlimited }
  :listed(Set.of(texts.list().map(id => Int(id))))
}
