package lower

import (
	"fmt"
	"go/types"
	"slices"
	"strings"
)

// Recorder is a line of the user's list.
type Recorder struct {
	Place    string // the line, for messages
	Function string
	Metric   string  // empty if it's passed
	Inputs   []Input // the metric's name if it's passed, and then the labels
	Set      *string // the parameter that's a label set
}

// Input says where a value is found in a call.
type Input struct {
	Parameter string
	Position  *int
	Fields    []string
}

// listing is a Recorder that has been found in the package.
type listing struct {
	index    int    // its position in the list
	name     string // as it's listed
	function *types.Func
	variable *types.Var           // if the line is for just the counter that this holds
	leader   int                  // the first such line that reads the same from a call
	contract *types.Interface     // if the function is an interface's method
	promoted map[*types.Func]bool // the methods that the contract's types get for it by embedding
	metric   string
	inputs   []argumentPath // A label set comes last.

	isPublicCounter bool // Other packages can call the method on the variable's counter.
}

type argumentPath struct {
	argument   int        // its position in the call, or receiverArgument
	typ        types.Type // of the parameter, or of its items if it's variadic
	isVariadic bool
	isSet      bool  // If it's variadic too, it's all of those arguments.
	isEnum     bool  // A metric's name never is.
	fields     []int // as in types.Selection.Index
}

const receiverArgument = -1

func (s *Source) resolve(recorders []Recorder) (listings []listing, problems []string) {
	declared := s.declaredTypes()
	for index, recorder := range recorders {
		function, variable, contract := s.findFunction(recorder.Function)
		if function == nil {
			problems = append(problems, fmt.Sprintf(
				"%s: package %s has no function %s", recorder.Place, s.pkg.Name(), recorder.Function))
			continue
		}
		found := listing{index: index, name: recorder.Function, metric: recorder.Metric}
		found.function, found.variable, found.contract = function, variable, contract
		if found.isForInterface() {
			found.promoted = s.promotedMethods(found, declared)
		}
		add := func(path argumentPath, err error) {
			if err != nil {
				problems = append(problems, fmt.Sprintf("%s: %s: %v", recorder.Place, recorder.Function, err))
			}
			found.inputs = append(found.inputs, path)
		}
		for at, input := range recorder.Inputs {
			add(s.findInput(function.Signature(), input, at == 0 && recorder.Metric == ""))
		}
		if recorder.Set != nil {
			add(findSet(function.Signature(), *recorder.Set))
		}
		listings = append(listings, found)
	}
	return listings, problems
}

// findFunction takes a name such as "record", "Sink.Count" or "starts.inc", and returns nil if there's none.
// For an interface's method it returns the whole interface too, which may embed the method's own.
func (s *Source) findFunction(name string) (_ *types.Func, variable *types.Var, contract *types.Interface) {
	first, method, isMethod := strings.Cut(name, ".")
	object := s.pkg.Scope().Lookup(first)
	if isMethod {
		owner := object
		variable, _ = owner.(*types.Var)
		if _, isType := owner.(*types.TypeName); !isType && variable == nil {
			return nil, nil, nil
		}
		var index []int
		if object, index, _ = types.LookupFieldOrMethod(owner.Type(), true, s.pkg, method); object != nil {
			contract = shapeOf[*types.Interface](owners(owner.Type(), index)[len(index)-1])
		}
	}
	if function, isFunction := object.(*types.Func); isFunction {
		return function.Origin(), variable, contract
	}
	return nil, nil, nil
}

// isFor says whether a line is for every call of a function.
func (l listing) isFor(function *types.Func) bool { return l.function == function && l.variable == nil }

func (l listing) isForInterface() bool { return l.contract != nil && l.variable == nil }

func findParameter(signature *types.Signature, name string) (path argumentPath, _ error) {
	if receiver := signature.Recv(); receiver != nil && receiver.Name() == name {
		path.argument, path.typ = receiverArgument, receiver.Type()
	}
	for i := range signature.Params().Len() {
		if parameter := signature.Params().At(i); parameter.Name() == name {
			path.argument, path.typ = i, parameter.Type()
		}
	}
	if path.typ == nil {
		return path, fmt.Errorf("it has no parameter %s", name)
	}
	path.isVariadic = signature.Variadic() && path.argument == signature.Params().Len()-1
	return path, nil
}

func findSet(signature *types.Signature, name string) (argumentPath, error) {
	path, err := findParameter(signature, name)
	if err == nil && !isAlways(path.typ, isLabelSet) {
		err = fmt.Errorf("a label set is a map or a list of strings, but %s is %v", name, path.typ)
	}
	path.isSet = true
	return path, err
}

func isLabelSet(shape types.Type) bool {
	isText := func(shape types.Type) bool { return scalarKind(shape) == textKind }
	switch shape := shape.(type) {
	case *types.Map:
		return isAlways(shape.Key(), isText) && isAlways(shape.Elem(), isText)
	case *types.Slice:
		return isAlways(shape.Elem(), isText)
	}
	return false
}

// isAlways tests a type's underlying type, or each one that a type parameter allows.
func isAlways(typ types.Type, test func(shape types.Type) bool) bool {
	shapes := underlyingTypes(typ, isTypeParameter(typ))
	return len(shapes) > 0 && !slices.ContainsFunc(shapes, func(shape types.Type) bool { return !test(shape) })
}

func (s *Source) findInput(signature *types.Signature, input Input, isName bool) (argumentPath, error) {
	path, err := findParameter(signature, input.Parameter)
	if err != nil {
		return path, err
	}

	typ := path.typ
	switch {
	case path.isVariadic && input.Position == nil:
		return path, fmt.Errorf("%s is variadic, so choose an argument, as in %[1]s[0]", input.Parameter)
	case path.isVariadic:
		path.argument += *input.Position
		typ = typ.(*types.Slice).Elem()
	case input.Position != nil:
		return path, fmt.Errorf("%s isn't variadic", input.Parameter)
	}

	path.typ = typ
	for _, name := range input.Fields {
		object, index, _ := types.LookupFieldOrMethod(typ, true, s.pkg, name)
		field, isField := object.(*types.Var)
		if !isField {
			return path, fmt.Errorf("%v has no field %s", typ, name)
		}
		path.fields, typ = append(path.fields, index...), field.Type()
	}
	if _, isBasic := typ.Underlying().(*types.Basic); !isBasic && !types.IsInterface(typ) {
		return path, fmt.Errorf("a label is a string, a number or a bool, but this is %v", typ)
	}
	path.isEnum = !isName && isEnum(typ)
	return path, nil
}

// ownMetrics returns the metrics of the lines that make a function a recorder. All lines that take a
// passed name have the same one, which is empty.
func (l *lowering) ownMetrics(function *types.Func) (metrics []string) {
	for _, listed := range l.listings {
		if listed.isFor(function) || l.implements(function, listed) {
			metrics = append(metrics, listed.metric)
		}
	}
	slices.Sort(metrics)
	return slices.Compact(metrics)
}

// counts says whether a line of the list counts a call. If the call has both an interface's line and
// a type's, and one covers the other, just that one counts it. A tie goes to the interface's.
func (b *builder) counts(listed listing, callee *types.Func, call invocation) bool {
	if listed.variable != nil {
		// A call with no selection is another package's.
		return listed.leader == listed.index && call.selection != nil && b.hasMethodOf(listed, callee, call)
	}
	if listed.contract != nil {
		return !call.isDispatched && b.selects(listed, call) && !b.isLeftToTypes(listed, callee, call)
	}
	return listed.function == callee && !slices.ContainsFunc(b.listings, func(other listing) bool {
		return b.selects(other, call) && other.covers(listed)
	})
}

// isLeftToTypes says whether each method that may run has a line with more labels than the interface's.
func (b *builder) isLeftToTypes(listed listing, callee *types.Func, call invocation) bool {
	hasFullerLine := func(method *types.Func) bool {
		return slices.ContainsFunc(b.listings, func(own listing) bool {
			return own.isFor(method) && own.covers(listed) && !listed.covers(own)
		})
	}
	if !isAbstract(callee) {
		return hasFullerLine(callee)
	}
	answers := b.answers(callee, call)
	return !callee.Exported() && len(answers) > 0 && !slices.ContainsFunc(answers, func(method *types.Func) bool {
		return !hasFullerLine(method)
	})
}

// covers says whether a line has another's metric, and reads all that the other reads from a call.
func (l listing) covers(other listing) bool {
	if l.metric != other.metric || l.metric == "" && !l.inputs[0].equals(other.inputs[0]) {
		return false
	}
	for _, path := range other.inputs {
		if !slices.ContainsFunc(l.inputs, path.isWithin) {
			return false
		}
	}
	return true
}

func (p argumentPath) equals(other argumentPath) bool {
	return p.argument == other.argument && p.isSet == other.isSet && slices.Equal(p.fields, other.fields)
}

func (p argumentPath) isWithin(other argumentPath) bool {
	return p.equals(other) || p.isVariadic && other.isVariadic && other.isSet
}

func (b *builder) record(listed listing, call invocation) {
	var labels []Operand
	from := origin{"an argument of " + nameOf(listed.function), call.from.at}
	for _, path := range listed.inputs {
		switch {
		case path.isSet:
			labels = append(labels, b.recordedSet(path, call, from))
		case path.argument == receiverArgument:
			labels = append(labels, b.labelOf(*call.receiver, path, from))
		case path.isVariadic && call.isSpread:
			labels = append(labels, b.spreadLabel(listed, path, call, from))
		case path.argument >= len(call.arguments):
			labels = append(labels, b.text(""))
		default:
			labels = append(labels, b.labelOf(call.arguments[path.argument], path, from))
		}
	}
	step := Step{Action: Record, Index: listed.index, Inputs: labels}
	if listed.variable != nil {
		step.site = &callSite{invocation: call}
	}
	b.emit(step)
}

func (b *builder) labelOf(argument value, path argumentPath, from origin) Operand {
	// Otherwise it's left as it is, so that a string passed as an any is still followed.
	if len(path.fields) > 0 {
		argument = b.load(b.selectFields(placeOf(b.convert(argument, path.typ, from), from), path.fields))
	}
	if path.isEnum && isEnum(argument.typ) { // Generic code may call a look-alike method.
		return b.enumText(argument, from)
	}
	if text, isKnown := b.boxedTextOf(argument); isKnown {
		return text
	}
	if types.IsInterface(path.typ) {
		argument = b.formatted(argument, from)
	}
	return b.asText(argument, from).leaves[0]
}

func (l listing) hasSet() bool { return len(l.inputs) > 0 && l.inputs[len(l.inputs)-1].isSet }
