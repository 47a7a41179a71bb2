// Sorts what each recorder was given into metrics. Several recorders may share a metric, and one
// recorder may serve several.
import ./flow { Findings }
import ./program
import ./recorders { Recorder }
import ./series { Choice, Group }
import ./values { Origin, Values, max_listed }
import ./worlds { World }

// A recorder that's passed unknown text as a name may record any number of metrics. They're shown
// as one, whose first label is the name.
pub type Name = known(List<u8>) | unknown(function: Text)

// `origin` is where unknown text gets into the label, if any does.
pub data Label { name: Text, origin: Origin? }
pub data Metric { name: Name, labels: List<Label>, groups: List<Group> }

// The value of a label that one of a metric's recorders doesn't have.
pub const absent = -1

// One way that a metric is recorded. The world has a column for each label.
data Site { labels: List<Text>, world: World }

// Returns the metrics in order of name, and then those whose names are unknown.
pub fn collect(listed: [Recorder], findings: Findings) -> List<Metric> {
  var named = Map<List<u8>, List<Site>>(), unnamed = List<(Text, List<Site>)>()
  for index, recorder in listed {
    labels = recorder.labels.map(label => copy label.name)
    recorded: [World] = if findings.recorded.get(index) is some(found) { found } else { [] }
    if recorder.metric is :named(name) {
      named.get_or_insert(name.bytes, []).append(recorded.map(world => Site { labels, world }))
      continue
    }

    var open = List<Site>()
    for world in recorded {
      site = Site { labels: ["the name"] + labels, world }
      if program.has_unknown_text(world.values(0)) {
        open.push(site)
        continue
      }

      for id in world.values(0).list() {
        named.get_or_insert(findings.texts.text(id), []).push(site.under_name(id))
      }
    }

    if not open.is_empty() { unnamed.push((recorder.function, open)) }
  }

  // A name that's unknown text may be any of the known ones too.
  for name, edit sites in named {
    id = findings.texts.find(name).map(known => i128(known)) else program.last_id
    for (_, open) in unnamed {
      for site in open {
        if site.world.values(0).has(id) { sites.push(site.under_name(id)) }
      }
    }
  }

  named.keys().sorted().map(name => metric_of(:known(name), named[name]))
    + unnamed.map(((function, sites)) => metric_of(:unknown(function), sites))
}

// Takes a site whose first label is the metric's name, and returns its part for just one name.
fn Site.under_name(self, id: i128) -> Site {
  world = @world.narrowed(0, Values.only(id)) else panic("the site may have this name")
  Site {
    labels: @labels[1..],
    world: world.select(List.filled_by(@labels.size - 1, at => Size(at + 1))),
  }
}

fn metric_of(take name: Name, sites: [Site]) -> Metric {
  var names = List<Text>(), aligned = List<World>()
  for site in sites {
    for label in site.labels { names.push_unique(label) }
  }

  for site in sites {
    for world in with_copies_split(site.world) {
      aligned.push(World.of(names.map(label => {
        if site.labels.find(label) is some(at) {
          copy world.values(at)
        } else {
          Values.only(absent)
        }
      })))
    }
  }

  merged = worlds.merge(aligned)
  Metric {
    name,
    labels: List.filled_by(names.size, at => {
      Label { name: names[at], origin: worlds.hull(merged, at).origin }
    }),
    groups: merged.map(world => {
      Group { choices: List.filled_by(names.size, at => choice_of(world.values(at))) }
    }),
  }
}

// A group has no way to say that two labels are always equal, so each value gets its own.
fn with_copies_split(world: World) -> List<World> {
  var parts: List<World> = [world]
  for column in 0..world.width() {
    if world.root(column) != column and world.values(column).size() * parts.size <= max_listed {
      parts = parts.flat_map(part => part.split(column))
    }
  }

  parts
}

fn choice_of(texts: Values) -> Choice {
  if program.has_unknown_text(texts) { return :unlimited }
  :listed(Set.of(texts.list().map(id => Int(id))))
}
