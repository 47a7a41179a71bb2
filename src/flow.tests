// Each test is a piece of Go, and every combination that's found for it.
import ./samples { combinations }

test "constants and variables are followed" {
  expect combinations(`
    type codec string
    const best codec = "he" + "vc"
    func Play() {
      var a, b = "tv", string(best)
      var unset string
      record(a, b)
      a, b = b, a
      record(a, b)
      record(unset, b)
    }
    `)
    == "/tv hevc/tv tv/hevc"
}

test "an exported function may be given any text" {
  expect combinations(`func Play(title string) { shown := title; record("tv", shown) }`) == "tv/*"
}

test "a helper is followed separately for each call" {
  expect combinations(`
    func Play(title string) { note(pair("tv", "hevc")); note(pair(title, "h264")) }
    func pair(device, codec string) (a, b string) { a = codec; b = device; return b, a }
    func note(a, b string) { record(a, b) }
    `)
    == "*/h264 tv/hevc"
}

test "a program starts only at init and main" {
  expect combinations(`
    package main
    func record(a, b string) {}
    func Play(device string) { record(device, "") }
    func unused(device string) { record(device, "unused") }
    func init() { Play("first") }
    func init() { Play("second") }
    func main() { Play("tv") }
    `)
    == "first/ second/ tv/"
}

test "a recorder that's exported counts only this package's calls" {
  expect combinations(`func Count(a string) {}; func Play() { Count("tv") }`, "Count plays a")
    == "tv"
}
