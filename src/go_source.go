// The Go side of go_source.stet. It only converts between Stet's types and those of package lower.
package main

import "seriescount/src/lower"

func Allow(folder string) []byte { return []byte(folder) }

func Check(files []File, goroot *[]byte) (string, error) {
	root := ""
	if goroot != nil {
		root = string(*goroot)
	}
	source, problems := lower.Load(each(files, fromFile), root)
	if len(problems) > 0 {
		return "", Rejected{Problems: each(problems, validText)}
	}
	return source.Name(), nil
}

func fromFile(file File) lower.File { return lower.File{Name: file.Name, Contents: file.Contents} }

// A message may quote the source, which needn't be UTF-8.
func validText(text string) string { return string([]rune(text)) }

func each[A, B any](items []A, convert func(A) B) []B {
	converted := make([]B, len(items))
	for i, item := range items {
		converted[i] = convert(item)
	}
	return converted
}
