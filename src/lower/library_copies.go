package lower

import (
	"go/types"
	"regexp"
	"slices"
)

// A few of the standard library's functions can copy one counter over another. Any other is taken to
// leave the counters that it's given as they are, so that printing two doesn't join them.

var (
	reflectSetters = regexp.MustCompile(`^\(reflect\.Value\)\.Set(IterKey|IterValue)?$`)
	reflectCallers = regexp.MustCompile(`^\(reflect\.Value\)\.Call(Slice)?$`)
	encoders       = regexp.MustCompile(`^(\(\*)?encoding/.*\.(Marshal|Encode|Write$|Append$)`)
	decoders       = regexp.MustCompile(`^(\(\*)?encoding/.*\.(Unmarshal|Decode|Read$)`)
)

// libraryHoldings is where the standard library may find counters. No node here has one of its own.
type libraryHoldings struct {
	boxed     *node // what's in interfaces that aren't followed
	kept      *node // what the library may give back in one that has methods
	reflected *node // what a reflect.Value may refer to
	encoded   *node
	parts     map[types.Type]*node

	isSetByReflection bool
}

func newLibraryHoldings() libraryHoldings {
	return libraryHoldings{
		boxed:     hollowNode(),
		kept:      hollowNode(),
		reflected: hollowNode(),
		encoded:   hollowNode(),
		parts:     map[types.Type]*node{},
	}
}

// useLibrary takes a function of another package, with a value for each parameter or packed argument.
func (a *aliases) useLibrary(function *types.Func, arguments []held) {
	switch name := function.FullName(); {
	case name == "errors.As" && a.mayBeCounter(arguments[1].typ):
		a.copyOver(arguments[1].node, a.foreign)
	case name == "errors.As" && types.IsInterface(arguments[1].typ):
		a.copyOver(hollowNode(a.boxed, a.kept), a.foreign)
	case name == "reflect.ValueOf" && isSelfContained(arguments[0].typ):
		a.reflected.sources[a.partsIn(arguments[0].typ)] = true
	case name == "reflect.ValueOf":
		a.reflected.sources[a.within(arguments[0])] = true
	case reflectCallers.MatchString(name):
		a.reflected.sources[a.given] = true
	case reflectSetters.MatchString(name):
		a.setByReflection()
	case encoders.MatchString(name):
		a.encoded.sources[a.within(passedAsAny(function, arguments)...)] = true
	case decoders.MatchString(name):
		a.copyOver(a.within(passedAsAny(function, arguments)...), a.encoded)
	case !printers.MatchString(name) || name == "fmt.Errorf":
		a.kept.sources[a.within(arguments...)] = true
		a.boxed.sources[a.within(passedAsAny(function, arguments)...)] = true
	}
}

// setByReflection is done just once, since every call of a reflect.Value's setter does the same.
func (a *aliases) setByReflection() {
	if a.isSetByReflection {
		return
	}
	a.isSetByReflection = true
	a.boxed.sources[a.kept] = true
	a.copyOver(a.reflected, a.foreign)
}

// passedAsAny leaves out a reader, a writer and the like.
func passedAsAny(function *types.Func, arguments []held) (found []held) {
	for at, typ := range partsOf(function.Signature().Params()) {
		if types.Identical(typ, anyType) {
			found = append(found, arguments[at])
		}
	}
	return found
}

// isSelfContained says whether a counter of this type is out of reach of code that's given it.
func isSelfContained(typ types.Type) bool {
	if shape, isStruct := typ.Underlying().(*types.Struct); isStruct {
		return !slices.ContainsFunc(slices.Collect(shape.Fields()), (*types.Var).Embedded)
	}
	return !isPointer(typ) && !types.IsInterface(typ)
}

func (a *aliases) copyOver(target, source *node) {
	copied := hollowNode(source)
	copied.isCopied = true
	a.overwrites = append(a.overwrites, overwrite{target, copied})
}

// within returns the counters that reflection can find, starting from these values.
func (a *aliases) within(values ...held) *node {
	found := hollowNode()
	for _, each := range values {
		if a.mayBeCounter(each.typ) {
			found.sources[each.node] = true
		}
		found.sources[a.partsIn(each.typ)] = true
	}
	return found
}

// partsIn is `within` for any value of a type, without the counter that it is itself.
func (a *aliases) partsIn(typ types.Type) *node {
	if known := a.parts[typ]; known != nil {
		return known
	}
	found := hollowNode()
	a.parts[typ] = found
	var parts []held
	switch shape := pointee(typ).Underlying().(type) {
	case *types.Struct:
		for index := range shape.NumFields() {
			if f := shape.Field(index); f.Exported() || f.Embedded() {
				parts = append(parts, a.fieldIn(held{node: found, typ: typ}, index))
			}
		}
	case *types.Interface:
		found.sources[a.boxed] = true
		if isPointer(typ) && !a.mayBeCounter(typ) {
			parts = append(parts, a.lostAs(pointee(typ)))
		}
	case *types.Pointer:
		parts = append(parts, a.lostAs(shape))
	case *types.Slice, *types.Array, *types.Map, *types.Chan:
		for _, item := range partsOf(shape) {
			parts = append(parts, a.lostAs(item))
		}
	}
	found.sources[a.within(parts...)] = true
	return found
}

// box notes what reflection could find in an interface that a value is put in.
func (a *aliases) box(holder types.Type, v held) {
	if a.mayBeCounter(holder) {
		a.boxed.sources[a.partsIn(v.typ)] = true
	} else {
		a.boxed.sources[a.within(v)] = true
	}
}
