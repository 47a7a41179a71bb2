// Sorts what each recorder was given into metrics. Several recorders may share a metric, and one
// recorder may serve several.
import ./flow { Findings }
import ./program
import ./recorders { Recorder }
import ./series { Choice, Group }
import ./values { Origin, Values, max_listed }
import ./worlds { World }

// A recorder that's passed unknown text as a name may record any number of metrics. They're shown
// as one, whose first label is the name.
pub type Name = known(List<u8>) | unknown(function: Text)

// `origin` is where unknown text gets into the label, if any does.
pub data Label { name: Text, origin: Origin? }
pub data Metric { name: Name, labels: List<Label>, groups: List<Group> }

// The value of a label that one of a metric's recorders doesn't have.
pub const absent = -1

// One way that a metric is recorded. The world has a column for each label.
data Site { labels: List<Text>, world: World }

// Returns the metrics in order of name, and then those whose names are unknown.
pub fn collect(listed: [Recorder], findings: Findings) -> List<Metric> {
  var metrics = List<Metric>()
  for name in known_names(listed, findings) {
    var sites = List<Site>()
    for index, recorder in listed {
      for world in recorded_by(findings, index) {
        if site_for(recorder, world, name, findings.texts.find(name)) is some(site) {
          sites.push(site)
        }
      }
    }

    metrics.push(metric_of(:known(name), sites))
  }

  for index, recorder in listed {
    if recorder.metric is not :passed(_) { continue }
    sites = recorded_by(findings, index)
      .filter(world => program.has_unknown_text(world.values(0)))
      .map(world => Site { labels: ["the name"] + label_names(recorder), world })

    if not sites.is_empty() { metrics.push(metric_of(:unknown(recorder.function), sites)) }
  }

  metrics
}

fn recorded_by(findings: Findings, index: Size) -> [World] {
  if findings.recorded.get(index) is some(recorded) { recorded } else { [] }
}

fn label_names(recorder: Recorder) -> List<Text> { recorder.labels.map(label => copy label.name) }

fn known_names(listed: [Recorder], findings: Findings) -> List<List<u8>> {
  var names = Set<List<u8>>()
  for index, recorder in listed {
    match recorder.metric {
      :named(name) => _ = names.add(name.bytes)
      :passed(_) => for world in recorded_by(findings, index) {
        if program.has_unknown_text(world.values(0)) { continue }
        for id in world.values(0).list() { _ = names.add(findings.texts.text(id)) }
      }
    }
  }

  names.keys().sorted()
}

// Returns the part of the world that's recorded under this name, which has an id if the package
// mentions it. A name that's unknown text may be this one too.
fn site_for(recorder: Recorder, world: World, name: [u8], id: Size?) -> Site? {
  labels = label_names(recorder)
  if recorder.metric is :named(own) {
    return if own.bytes == name { Site { labels, world } } else { none }
  }

  matching = if id is some(known) {
    try world.narrowed(0, Values.only(known))
  } else if program.has_unknown_text(world.values(0)) {
    world
  } else {
    return none
  }

  Site { labels, world: matching.select(List.filled_by(labels.size, at => Size(at + 1))) }
}

fn metric_of(take name: Name, sites: [Site]) -> Metric {
  var names = List<Text>(), aligned = List<World>()
  for site in sites {
    for label in site.labels { names.push_unique(label) }
  }

  for site in sites {
    for world in with_copies_split(site.world) {
      aligned.push(World.of(names.map(label => {
        if site.labels.find(label) is some(at) {
          copy world.values(at)
        } else {
          Values.only(absent)
        }
      })))
    }
  }

  merged = worlds.merge(aligned)
  Metric {
    name,
    labels: List.filled_by(names.size, at => {
      Label { name: names[at], origin: worlds.hull(merged, at).origin }
    }),
    groups: merged.map(world => {
      Group { choices: List.filled_by(names.size, at => choice_of(world.values(at))) }
    }),
  }
}

// A group has no way to say that two labels are always equal, so each value gets its own.
fn with_copies_split(world: World) -> List<World> {
  var parts: List<World> = [world]
  for column in 0..world.width() {
    if world.root(column) != column and world.values(column).size() * parts.size <= max_listed {
      parts = parts.flat_map(part => part.split(column))
    }
  }

  parts
}

fn choice_of(texts: Values) -> Choice {
  if program.has_unknown_text(texts) { return :unlimited }
  :listed(Set.of(texts.list().map(id => Int(id))))
}
