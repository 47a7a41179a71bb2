// Finds which metrics each recorded world belongs to.
part of metrics

// The sites of each metric, and those of each recorder that may be passed unknown text as a name.
data Sites {
  named: Map<List<u8>, List<Site>> = Map(),
  unnamed: List<(Text, List<Site>)> = [],
  listed: Map<List<u8>, List<LabelName>> = Map(),  // the labels of the lines that name each metric
}

spec fn any_records(sites: [Site], labels: [LabelName], pick: [i128]) -> Bool {
  sites.any(site => site.labels == labels and site.world.has(pick))
}

spec fn Sites.has_named(self, name: List<u8>, labels: [LabelName], pick: [i128]) -> Bool {
  @named.get(name) is some(sites) and any_records(sites, labels, pick)
}

spec fn Sites.has_unnamed(self, function: Text, labels: [LabelName], pick: [i128]) -> Bool {
  @unnamed.any(each => each.0 == function and any_records(each.1, labels, pick))
}

// Takes a call whose first value is the metric's name.
spec fn Sites.has_by_name(self, labels: [LabelName], call: [i128], texts: Texts) -> Bool {
  call.first() is some(id)
    and 0 <= id < texts.by_id.size
    and @has_named(texts.by_id[Int(id)], labels, call[1..])
}

spec fn Sites.has_call(
  self,
  recorder: Recorder,
  keys: [LabelName],
  call: [i128],
  texts: Texts,
) -> Bool {
  labels = names_of(recorder, keys)
  match recorder.metric {
    :named(name) => @has_named(name.bytes, labels, call)
    :passed(_) => @has_unnamed(recorder.function, [name_label] + labels, call)
      or @has_by_name(labels, call, texts)
  }
}

spec fn Sites.keeps(self, before: Sites) -> Bool {
  before.unnamed.is_prefix_of(@unnamed) and every name, sites in before.named {
    @named.get(name) is some(more) and sites.is_prefix_of(more)
  }
}

fn Sites.add(edit self, recorder: Recorder, recorded: [Calls], texts: Texts) {
  claim @keeps(old self)
  claim every keys: List<LabelName>, call: List<i128> {
    if has_call(recorded, keys, call) { @has_call(recorder, keys, call, texts) }
  }

  labels = recorder.labels.map(label => LabelName.named(label.name.bytes))
  if recorder.metric is :named(name) {
    @named.get_or_insert(name.bytes, []).append(recorded.map(calls => site_of(labels, calls)))
    @listed.get_or_insert(name.bytes, []).append(labels)
    return
  }

  ordinary = [name_label] + labels
  var open = List<Site>()
  for done, calls in recorded {
    invariant @keeps(old self)
    invariant every keys: List<LabelName>, call: List<i128> {
      if has_call(recorded[..done], keys, call) {
        any_records(open, [name_label] + names_of(recorder, keys), call)
          or @has_call(recorder, keys, call, texts)
      }
    }

    site = site_of(ordinary, calls)
    if program.has_unknown_text(site.world.values(0)) {
      open.push(site)
    } else {
      @add_by_name(site, texts)
    }
  }

  if not open.is_empty() { @unnamed.push((recorder.function, open)) }
}

fn site_of(ordinary: [LabelName], calls: Calls) -> Site {
  Site { labels: ordinary + calls.keys, key_count: calls.keys.size, world: calls.world }
}

// Takes a site whose first label is the metric's name, and is never unknown text.
fn Sites.add_by_name(edit self, site: Site, texts: Texts) {
  claim @keeps(old self)
  claim every call: List<i128> {
    if site.world.has(call) { @has_by_name(site.labels[1..], call, texts) }
  }

  ids = site.world.values(0).list()
  for done, id in ids {
    invariant @keeps(old self)
    invariant every call: List<i128> {
      if site.world.has(call) and call.first() is some(name) and ids[..done].has(name) {
        @has_by_name(site.labels[1..], call, texts)
      }
    }

    @named.get_or_insert(texts.text(id), []).push(site.under_name(id))
  }
}

// A name that's unknown text may be any of the known ones too.
fn Sites.share_unknown_names(edit self, texts: Texts) {
  claim @keeps(old self) and @unnamed == old @unnamed
  claim every name, sites in @named {
    every open in @unnamed { shares(sites, open.1, name, texts) }
  }

  for name, edit sites in @named {
    for (_, open) in @unnamed { sites.append(parts_named(open, name, texts)) }
  }
}

spec fn shares(sites: [Site], open: [Site], name: [u8], texts: Texts) -> Bool {
  every site in open {
    every call: List<i128> {
      if site.world.has(call) and call.first() is some(id) and stands_for(id, name, texts) {
        any_records(sites, site.labels[1..], call[1..])
      }
    }
  }
}

// Returns the part of each site that may have this name.
fn parts_named(open: [Site], name: [u8], texts: Texts) -> List<Site> {
  claim shares(result, open, name, texts)

  id = texts.find(name).map(known => i128(known)) else program.last_id
  var sites = List<Site>()
  for site in open {
    if site.world.values(0).has(id) { sites.push(site.under_name(id)) }
  }

  sites
}

fn Sites.metrics(self) -> List<Metric> {
  claim every name, _ in @named {
    any metric in result { metric.name is :known(known) and known == name }
  }

  claim every metric in result {
    if metric.name is :known(name) { @named.get(name) is some(sites) and metric.counts_all(sites) }
  }

  claim every open in @unnamed {
    any metric in result {
      metric.name is :unknown(function) and function == open.0 and metric.counts_all(open.1)
    }
  }

  claim every j in 0..result.size {
    every i in 0..j {
      if result[j].name is :known(_) { result[i].name != result[j].name }
    }
  }

  @named.keys()
      .sorted()
      .map(name => metric_of(:known(name), @named[name], @listed.get(name) else []))
    + @unnamed.map(((function, sites)) => metric_of(:unknown(function), sites, []))
}

// Takes a site whose first label is the metric's name, and returns its part for just one name.
fn Site.under_name(self, id: i128) -> Site {
  claim result.labels == @labels[1..]
  claim every pick: List<i128> {
    if @world.has(pick) and pick[0] == id { result.world.has(pick[1..]) }
  }

  world = @world.narrowed(0, Values.only(id)) else panic("the site may have this name")
  columns = List.filled_by(@labels.size - 1, at => Size(at + 1))

  Site { labels: @labels[1..], key_count: @key_count, world: world.select(columns) }
}
