// The Go side of go_source.stet. It only converts between Stet's types and those of package lower.
package main

import (
	"fmt"

	"seriescount/src/lower"
)

func Allow(folder string) []byte { return []byte(folder) }

func Check(files []File, recorders []Recorder, goroot *[]byte) (string, error) {
	root := ""
	if goroot != nil {
		root = string(*goroot)
	}
	source, problems := lower.Load(each(files, fromFile), root)
	if len(problems) == 0 {
		_, problems = source.Resolve(each(recorders, fromRecorder))
	}
	if len(problems) > 0 {
		return "", Rejected{Problems: each(problems, validText)}
	}
	return source.Name(), nil
}

func fromFile(file File) lower.File { return lower.File{Name: file.Name, Contents: file.Contents} }

func fromRecorder(recorder Recorder) lower.Recorder {
	var inputs []lower.Input
	if passed, isPassed := recorder.Metric.(MetricPassed); isPassed {
		inputs = append(inputs, lower.Input(passed.Value))
	}
	for _, label := range recorder.Labels {
		inputs = append(inputs, lower.Input(label.Source))
	}
	place := fmt.Sprintf("line %d of the recorders", recorder.Line)
	return lower.Recorder{Place: place, Function: recorder.Function, Inputs: inputs}
}

// A message may quote the source, which needn't be UTF-8.
func validText(text string) string { return string([]rune(text)) }

func each[A, B any](items []A, convert func(A) B) []B {
	converted := make([]B, len(items))
	for i, item := range items {
		converted[i] = convert(item)
	}
	return converted
}
