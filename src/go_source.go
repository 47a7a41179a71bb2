// The Go side of go_source.stet. It only converts between Stet's types and those of package lower.
package main

import (
	"fmt"
	"math/big"

	"seriescount/src/lower"
)

func Allow(folder string) []byte { return []byte(folder) }

func IsNeeded(name string, tags []string) bool { return lower.IsNeeded(name, tags) }

func Lower(files []File, recorders []Recorder, goroot *[]byte, tags []string) (Program, error) {
	root := ""
	if goroot != nil {
		root = string(*goroot)
	}
	program, problems := lower.Lower(each(files, fromFile), each(recorders, fromRecorder), root, tags)
	if len(problems) > 0 {
		return Program{}, Rejected{Problems: each(problems, validText)}
	}
	return Program{
		Functions:       each(program.Functions, toFunction),
		Cells:           each(program.Cells, toCell),
		Tables:          each(program.Tables, toTable),
		Texts:           each(program.Texts, func(text string) []byte { return []byte(text) }),
		Origins:         each(program.Origins, validText),
		PublicRecorders: program.PublicRecorders,
		LeftOut:         program.LeftOut,
		Blurred:         program.Blurred,
	}, nil
}

func fromFile(file File) lower.File { return lower.File{Name: file.Name, Contents: file.Contents} }

func fromRecorder(recorder Recorder) lower.Recorder {
	var name string
	var inputs []lower.Input
	switch metric := recorder.Metric.(type) {
	case MetricNamed:
		name = metric.Value
	case MetricPassed:
		inputs = append(inputs, lower.Input(metric.Value))
	}
	for _, label := range recorder.Labels {
		inputs = append(inputs, lower.Input(label.Source))
	}
	place := fmt.Sprintf("line %d of the recorders", recorder.Line)
	return lower.Recorder{Place: place, Function: recorder.Function, Metric: name, Inputs: inputs, Set: recorder.LabelSet}
}

func toFunction(function lower.Function) Function {
	return Function{
		Name:           function.Name,
		Origin:         function.Origin,
		Crowded:        function.Crowded,
		Slots:          each(function.Slots, toKind),
		ParameterCount: function.ParameterCount,
		ResultCount:    function.ResultCount,
		PassedOn:       function.PassedOn,
		Blocks:         each(function.Blocks, toBlock),
	}
}

func toCell(cell lower.Cell) Cell {
	return Cell{Kind: toKind(cell.Kind), Starts: Start(cell.Starts), Origin: cell.Origin}
}

func toTable(table lower.Table) Table { return Table{Rows: each(table.Rows, toRow)} }

func toRow(row lower.Row) Row { return Row{Key: toI128(row.Key), Items: each(row.Items, toItem)} }

func toItem(item lower.Item) Item {
	if item.Constant == nil {
		return ItemCell{item.Cell}
	}
	return ItemConstant{toI128(item.Constant)}
}

func toKind(kind lower.Kind) Kind {
	switch kind.Class {
	case lower.Text:
		return KindText{}
	case lower.LabelSet:
		if kind.Length > 0 {
			return KindFirstItems{kind.Length}
		}
		return KindLabelSet{}
	case lower.Number:
		low, high := kind.Range()
		return KindNumber{Range{Low: toI128(low), High: toI128(high)}}
	}
	return KindReference{}
}

func toBlock(block lower.Block) Block {
	return Block{Steps: each(block.Steps, toStep), Next: block.Next}
}

func toStep(step lower.Step) Step {
	return Step{Action: toAction(step), Inputs: each(step.Inputs, toOperand), Outputs: step.Outputs}
}

func toAction(step lower.Step) Action {
	switch step.Action {
	case lower.Assign:
		return ActionAssign{}
	case lower.Unknown:
		return ActionUnknown{step.Index}
	case lower.Compute:
		return ActionCompute{Operation(step.Name), step.Index}
	case lower.Assume:
		return ActionAssume{Comparison(step.Name)}
	case lower.Load:
		return ActionLoad{step.Index}
	case lower.Store:
		return ActionStore{step.Index}
	case lower.List:
		return ActionChange{ChangeList{}}
	case lower.Put:
		return ActionChange{ChangePut{}}
	case lower.Delete:
		return ActionChange{ChangeDelete{}}
	case lower.Overlay:
		return ActionChange{ChangeOverlay{}}
	case lower.Append, lower.AppendAny:
		return ActionChange{ChangeAppend{step.Index}}
	case lower.ItemAt:
		return ActionItemAt{step.Index}
	case lower.LookUp:
		return ActionLookUp{}
	case lower.Call:
		return ActionCall{step.Index}
	case lower.Record:
		return ActionRecord{step.Index}
	}
	panic(fmt.Sprint("no case for action ", step.Action))
}

func toOperand(operand lower.Operand) Operand {
	if operand.Constant == nil {
		return OperandSlot{operand.Slot}
	}
	return OperandConstant{toI128(operand.Constant)}
}

func toI128(n *big.Int) I128 {
	converted, fits := I128FromBig(n)
	if !fits {
		panic("a Go integer has more than 64 bits")
	}
	return converted
}

// A message may quote the source, which needn't be UTF-8.
func validText(text string) string { return string([]rune(text)) }

func each[A, B any](items []A, convert func(A) B) []B {
	converted := make([]B, len(items))
	for i, item := range items {
		converted[i] = convert(item)
	}
	return converted
}
