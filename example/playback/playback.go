// Package playback counts what happens in a video player. It's a sample for seriescount.
package playback

import (
	"fmt"
	"net/http"
	"strings"
)

type profile struct{ device, codec string }

var profiles = map[string]profile{
	"roku":    {"tv", "hevc"},
	"tizen":   {"tv", "av1"},
	"ios":     {"phone", "hevc"},
	"android": {"phone", "h264"},
}

func profileOf(r *http.Request) profile {
	if known, ok := profiles[r.Header.Get("X-Platform")]; ok {
		return known
	}
	return profile{"other", "h264"}
}

func regionOf(r *http.Request) string {
	switch region := strings.ToLower(r.Header.Get("X-Region")); region {
	case "eu", "us", "apac":
		return region
	}
	return "other"
}

func Start(r *http.Request) {
	p := profileOf(r)
	countStart(p.device, p.codec, regionOf(r))
}

// Preview records nothing that Start doesn't.
func Preview(r *http.Request) { countStart("tv", "hevc", regionOf(r)) }

func Fail(r *http.Request, status int, err error) {
	kind := err.Error()
	if status >= 400 && status <= 599 {
		kind = fmt.Sprintf("http_%dxx", status/100)
	}
	countError(profileOf(r).device, kind)
}

func countStart(device, codec, region string) { fmt.Println("start", device, codec, region) }
func countError(device, kind string)          { fmt.Println("error", device, kind) }
