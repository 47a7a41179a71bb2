#!/bin/sh
# Runs the built program, $PROGRAM, on the example and on large packages.
set -eu
example=$(dirname "$0")/../example

"$PROGRAM" "$example/playback" "$example/recorders.txt" > out
diff - out <<'END'
playback_errors: unbounded
  device  3 values: "other", "phone", "tv"
  kind    unbounded, from the result of `err.Error` (playback.go:43)
  drop kind to leave at most 3 series

playback_starts: at most 20 series
  device  3 values: "other", "phone", "tv"
  codec   3 values: "av1", "h264", "hevc"
  region  4 values: "apac", "eu", "other", "us"
  drop region to leave at most 5 series
END

# With --goroot, that folder is the only place where the standard library is looked for.
"$PROGRAM" "$example/playback" "$example/recorders.txt" --goroot "$(go env GOROOT)" | diff - out
if "$PROGRAM" "$example/playback" "$example/recorders.txt" --goroot . 2> err; then exit 1; fi
grep -q "standard library wasn't found" err

# A file that Go leaves out by its name isn't opened. Emacs marks an unsaved file with such a link.
cp -R "$example/playback" edited
chmod u+w edited
for name in '.#playback.go' _old.go player_test.go; do
  ln -s user@host.1234 "edited/$name"
  "$PROGRAM" edited "$example/recorders.txt" | diff - out
done

ln -s missing edited/player_plan9.go
printf '\nnote: left out of this build, and not counted: player_plan9.go\n' | cat out - > noted
"$PROGRAM" edited "$example/recorders.txt" | diff - noted

# Any other has to be read, since it may record something.
ln -s missing edited/player.go
status=0
"$PROGRAM" edited "$example/recorders.txt" 2> err || status=$?
test "$status" = 2
grep -q 'player.go: no such file' err

# Writes a function that restricts text to a table's keys, and returns each key's group with it.
restriction() {
  echo "var $1Groups = map[string]string{"
  seq "$2" | awk -v groups="$3" '{ printf "\"key%d\": \"group%d\",\n", $1, $1 % groups }'
  echo "}"
  echo "func $1(s string) (string, string) {"
  echo "  if group, ok := $1Groups[s]; ok { return s, group }"
  echo '  return "other", "other"'
  echo "}"
}

# 401 devices, 251 countries and 1,000 events, each of which is recorded in two places.
mkdir wide
{
  echo 'package wide'
  echo 'func count(device, family, country, continent, event string) {}'
  restriction device 400 8
  restriction country 250 6
  seq 2000 | awk '{
    printf "func Event%d(a, b string) { d, f := device(a); c, r := country(b); ", $1
    printf "count(d, f, c, r, \"event%d\") }\n", $1 % 1000
  }'
} > wide/wide.go
echo 'count events device family country continent event' > list
"$PROGRAM" wide list > out
grep -qx 'events: at most 100,651,000 series' out
grep -qx '  drop event to leave at most 100,651 series' out

# A table of 50,000 titles, whose result goes down a chain of 3,000 calls.
mkdir deep
{
  echo 'package deep'
  restriction title 50000 1000
  echo 'func Play(s string) { name, _ := title(s); step1(name) }'
  seq 3000 | awk '{ printf "func step%d(s string) { step%d(s) }\n", $1, $1 + 1 }'
  echo 'func step3001(s string) {}'
} > deep/deep.go
echo 'step3001 plays title=s' > list
"$PROGRAM" deep list > out
grep -qx 'plays: at most 50,001 series' out

# 3,000 types that satisfy a listed interface, each of which is called directly.
mkdir many
{
  echo 'package many'
  echo 'type sink interface { Count(device, kind string); flush() }'
  echo 'func Play() { sink(&Type1{}).Count("tv", "kind1") }'
  seq 3000 | awk '{
    printf "type Type%d struct{}; func (*Type%d) Count(d, k string) {}; ", $1, $1
    printf "func (t *Type%d) flush() { t.Count(\"tv\", \"kind%d\") }; ", $1, $1
    printf "func Flush%d(t *Type%d) { t.flush() }\n", $1, $1
  }'
} > many/many.go
echo 'sink.Count errors device kind' > list
"$PROGRAM" many list > out
grep -qx 'errors: at most 3,000 series' out
grep -q '^note: other packages can call Type1.Count, Type2.Count, .*, Type3000.Count, and' out

# 2,000 exported recorders, each with its own metric, that share a chain of 2,000 helpers.
mkdir wrappers
{
  echo 'package wrappers'
  seq 2000 | awk '{
    printf "func Count%d(s string) { send%d(s); step1(s) }; func send%d(s string) {}; ", $1, $1, $1
    printf "func step%d(s string) { step%d(s) }\n", $1, $1 + 1
  }'
  echo 'func step2001(s string) {}'
} > wrappers/wrappers.go
seq 2000 | awk '{ printf "Count%d metric%d s\nsend%d metric%d s\n", $1, $1, $1, $1 }' > list
echo 'step2001 titles s' >> list
timeout 30 "$PROGRAM" wrappers list > out
grep -qx 'titles: unbounded' out
test "$(grep -c ': never recorded$' out)" = 2000

# A table of 20,000 items that aren't constants. Each is an item of another table.
mkdir computed
{
  echo 'package computed'
  echo 'func count(family string) {}'
  echo 'var names = []string{"phone", "tv"}'
  echo 'var families = map[int]string{'
  seq 20000 | awk '{ printf "%d: names[%d],\n", $1, $1 % 2 }'
  echo '}'
  echo 'func Play(model int) { count(families[model]) }'
} > computed/computed.go
echo 'count plays family' > list
timeout 30 "$PROGRAM" computed list > out
grep -qx 'plays: at most 3 series' out

# 3,000 variables in one cycle. The first one's initializer reads the last through an interface.
mkdir cycle
{
  echo 'package cycle'
  echo 'func count(region string) {}'
  echo 'type config struct{}; func (config) name() string { return region3000 }'
  echo 'func pick(from interface{ name() string }) string { from.name(); return "eu" }'
  echo 'var region0 = pick(config{})'
  seq 3000 | awk '{ printf "var region%d = region%d\n", $1, $1 - 1 }'
  echo 'func Play() { count(region3000) }'
} > cycle/cycle.go
echo 'count plays region' > list
timeout 30 "$PROGRAM" cycle list > out
grep -qx 'plays: at most 2 series' out

# 100 closures, each of which calls the one before it twice.
mkdir nested
{
  echo 'package nested'
  echo 'func count(device string) {}'
  echo 'func Play() { device := "tv"; step0 := func() { count(device) }'
  seq 100 | awk '{ printf "step%d := func() { step%d(); step%d() }\n", $1, $1 - 1, $1 - 1 }'
  echo 'step100() }'
} > nested/nested.go
echo 'count plays device' > list
timeout 30 "$PROGRAM" nested list > out
grep -qx 'plays: at most 1 series' out

# The most values that a label can have, each of which goes with just one value of another label.
mkdir pairs
{
  echo 'package pairs'
  echo 'import "strconv"'
  echo 'func count(port, peer string) {}'
  echo 'func Listen(n uint16) { port := strconv.Itoa(int(n)); count(port, port) }'
} > pairs/pairs.go
echo 'count sockets port peer' > list
timeout 30 "$PROGRAM" pairs list > out
grep -qx 'sockets: at most 65,536 series' out

# Writes a function that adds each of so many keys to a map and a list, or leaves it out.
optional_keys() {
  echo 'package keys'
  echo 'func byMap(labels map[string]string) {}'
  echo 'func byPairs(pairs ...string) {}'
  echo 'func Play(has []bool) { labels := map[string]string{}'
  seq "$1" | awk '{ printf "if has[%d] { labels[\"key%d\"] = \"yes\" }\n", $1, $1 }'
  echo 'byMap(labels); var pairs []string'
  seq "$1" | awk '{ printf "if has[%d] { pairs = append(pairs, \"key%d\", \"yes\") }\n", $1, $1 }'
  echo 'byPairs(pairs...) }'
}

# The most keys that a set can have, and then one more.
mkdir keys
printf 'byMap plays *labels\nbyPairs plays *pairs\n' > list
optional_keys 32 > keys/keys.go
timeout 30 "$PROGRAM" keys list > out
grep -qx 'plays: at most 4,294,967,296 series' out
if grep -q '^note' out; then exit 1; fi
optional_keys 33 > keys/keys.go
timeout 30 "$PROGRAM" keys list > out
grep -qx '  any key  *unbounded, from a label set with too many keys in Play (keys.go:4)' out

# 3,000 metrics, each of which has a key of its own, by way of one helper and ten wrappers.
mkdir sets
{
  echo 'package sets'
  echo 'import "maps"'
  echo 'type labels map[string]string'
  echo 'var base = labels{"app": "player"}'
  echo 'func with(key string) labels { all := maps.Clone(base); all[key] = "yes"; return all }'
  seq 3000 | awk '{ printf "func Event%d() { step1(\"metric%d\", with(\"key%d\")) }\n", $1, $1, $1 }'
  seq 10 | awk '{ printf "func step%d(name string, all labels) { step%d(name, all) }\n", $1, $1 + 1 }'
  echo 'func step11(name string, all labels) {}'
} > sets/sets.go
echo 'step11 $name *all' > list
timeout 30 "$PROGRAM" sets list > out
test "$(grep -c ': at most 1 series$' out)" = 3000

# 5,000 metrics, each of which has a key of its own, by way of three types that pass calls on.
mkdir passed
{
  echo 'package passed'
  echo 'type labels = map[string]string; type sink interface{ count(name string, all labels) }; var to sink = fanout{}'
  echo 'type fanout []sink; func (f fanout) count(name string, all labels) { for _, s := range f { s.count(name, all) } }'
  seq 2 | awk '{
    printf "type wrapper%d struct{ next sink }; ", $1
    printf "func (w wrapper%d) count(name string, all labels) { w.next.count(name, all) }\n", $1
  }'
  seq 5000 | awk '{ printf "func Event%d() { to.count(\"metric%d\", labels{\"key%d\": \"yes\"}) }\n", $1, $1, $1 }'
} > passed/passed.go
echo 'sink.count $name *all' > list
timeout 30 "$PROGRAM" passed list > out
test "$(grep -c ': at most 1 series$' out)" = 5000
if grep -q '^note' out; then exit 1; fi

# 3,000 counters of one type, each with its own metric. Half are exported, and one has a bad label.
mkdir counters
{
  echo 'package counters'
  echo 'type Counter struct{ name string }; var registry []*Counter'
  echo 'func newCounter(name string) *Counter { c := &Counter{name}; registry = append(registry, c); return c }'
  echo 'func (c *Counter) Inc(values ...string) { c.add(1, values...) }'
  echo 'func (c *Counter) add(n int, values ...string) {}'
  seq 1500 | awk '{
    printf "var Open%d, closed%d = newCounter(\"open%d\"), newCounter(\"closed%d\"); ", $1, $1, $1, $1
    printf "func Event%d() { Open%d.Inc(\"event%d\"); closed%d.Inc(\"event%d\") }\n", $1, $1, $1, $1, $1
  }'
  echo 'func Fail(err error) { closed1.Inc(err.Error()) }'
} > counters/counters.go
seq 1500 | awk '{ printf "Open%d.Inc open%d kind=values[0]\nclosed%d.add closed%d kind=values[0]\n", $1, $1, $1, $1 }' > list
timeout 30 "$PROGRAM" counters list > out
grep -qx 'closed1: unbounded' out
test "$(grep -c ': at most 1 series$' out)" = 2999
test "$(grep -c '^note' out)" = 1

# 100 helpers, each of which passes two new names for its counter to the next. They can't all be kept apart.
mkdir doubling
{
  echo 'package doubling'
  echo 'type counter struct{}; func (*counter) inc(kind string) {}; var starts, failures counter'
  echo 'func Play(raw string) { step1(&starts, raw); failures.inc("stall") }'
  seq 100 | awk '{
    printf "func step%d(c *counter, s string) { a, b := c, c; step%d(a, s); step%d(b, s) }\n", $1, $1 + 1, $1 + 1
  }'
  echo 'func step101(c *counter, s string) { c.inc(s) }'
} > doubling/doubling.go
printf 'starts.inc plays kind\nfailures.inc errors kind\n' > list
timeout 30 "$PROGRAM" doubling list > out
grep -qx 'plays: unbounded' out
grep -qx 'errors: at most 1 series' out
grep -q '^note: too many combinations to keep apart in .*step100' out

# 20,000 statements, each of which copies one of 2,000 counters over any of them.
mkdir copies
{
  echo 'package copies'
  echo 'type counter struct{}; func (*counter) inc(kind string) {}; var all []*counter; var failures counter'
  echo 'func Play(raw string) { c2000.inc(raw); failures.inc("stall") }'
  seq 2000 | awk '{
    printf "var c%d counter; func Copy%d(n int) { all = append(all, &c%d)", $1, $1, $1
    for (i = 0; i < 10; i++) printf "; *all[n] = c%d", $1
    print " }"
  }'
} > copies/copies.go
printf 'c1.inc plays kind\nfailures.inc errors kind\n' > list
timeout 30 "$PROGRAM" copies list > out
grep -qx 'plays: unbounded' out
grep -qx 'errors: at most 1 series' out
grep -q '^note: too many combinations to keep apart' out
