package lower

import (
	"cmp"
	"go/ast"
	"go/types"
	"slices"
)

// When the list names an interface's method, that method of each of the package's types that
// satisfies the interface is the same recorder. That includes a method that such a type gets by
// embedding, wherever it's called.

// selects says whether a call is of a listed interface's method.
func (b *builder) selects(listed listing, call invocation) bool {
	if !listed.isForInterface() || call.selection == nil {
		return false
	}
	method := call.selection.Obj().(*types.Func)
	if isAbstract(method) {
		// A listed interface's value may be called through another interface that has the method.
		return method.Origin() == listed.function || b.mayAnswer(listed.function, method, call)
	}
	return b.implements(method, listed)
}

// implements says whether a type that satisfies a listed interface has this as the listed method.
func (s *Source) implements(method *types.Func, listed listing) bool {
	receiver := method.Signature().Recv()
	if !listed.isForInterface() || receiver == nil || method.Id() != listed.function.Id() {
		return false
	}
	if listed.promoted[method.Origin()] {
		// A generic type's method may have other parameters here than where it's embedded.
		return mayBeIdentical(method.Signature(), methodOf(listed.contract, listed.function).Signature())
	}
	return s.satisfies(pointee(receiver.Type()), listed.contract)
}

func (s *Source) promotedMethods(listed listing, declared []types.Type) map[*types.Func]bool {
	promoted := map[*types.Func]bool{}
	for _, typ := range declared {
		object, index, _ := types.LookupFieldOrMethod(typ, true, listed.function.Pkg(), listed.function.Name())
		if len(index) > 1 && s.satisfies(typ, listed.contract) {
			promoted[object.(*types.Func).Origin()] = true
		}
	}
	return promoted
}

// declaredTypes includes local types, and structs that have no name. A struct that just defines a
// named type is left out, since that type's own methods override the ones that it embeds.
func (s *Source) declaredTypes() (declared []types.Type) {
	definitions := map[ast.Expr]bool{}
	for _, file := range s.files {
		for node := range ast.Preorder(file) {
			switch node := node.(type) {
			case *ast.TypeSpec:
				definitions[ast.Unparen(node.Type)] = true
				declared = append(declared, s.info.Defs[node.Name].Type())
			case *ast.StructType:
				if !definitions[node] {
					declared = append(declared, s.info.TypeOf(node))
				}
			}
		}
	}
	return declared
}

// exposedMethods returns the methods by which other packages can call a listed interface's method on
// this package's types, in the source's order.
func (l *lowering) exposedMethods(listed listing) (methods []*types.Func) {
	if !listed.isForInterface() || !listed.function.Exported() {
		return nil
	}
	for typ := range l.exposed {
		if l.satisfies(typ, listed.contract) {
			methods = append(methods, methodOf(typ, listed.function).Origin())
		}
	}
	for method := range listed.promoted {
		if l.isReachable(method) {
			methods = append(methods, method)
		}
	}
	slices.SortFunc(methods, func(a, b *types.Func) int { return cmp.Compare(a.Pos(), b.Pos()) })
	return methods
}

// owners returns a type, and then each embedded type that its method is promoted from.
func owners(typ types.Type, index []int) []types.Type {
	found := []types.Type{pointee(typ)}
	for _, at := range index[:len(index)-1] {
		embedded := shapeOf[*types.Struct](found[len(found)-1]).Field(at)
		found = append(found, pointee(embedded.Type()))
	}
	return found
}

// satisfies says whether a type is the package's, and it or its pointer has an interface's methods.
// Unlike types.Implements, it allows for whatever a type parameter may stand for.
func (s *Source) satisfies(typ types.Type, contract *types.Interface) bool {
	if !s.declares(typ) {
		return false
	}
	for wanted := range contract.Methods() {
		offered := methodOf(typ, wanted)
		if offered == nil || !mayBeIdentical(offered.Signature(), wanted.Signature()) {
			return false
		}
	}
	return true
}

// methodOf returns the method of a type or its pointer that has the same name as another, or nil.
func methodOf(typ types.Type, wanted *types.Func) *types.Func {
	object, _, _ := types.LookupFieldOrMethod(typ, true, wanted.Pkg(), wanted.Name())
	method, _ := object.(*types.Func)
	return method
}

// declares covers the types that can have methods, which a struct with no name can by embedding.
func (s *Source) declares(typ types.Type) bool {
	switch typ := types.Unalias(typ).(type) {
	case *types.Named:
		return typ.Obj().Pkg() == s.pkg
	case *types.Struct:
		return typ.NumFields() > 0 && typ.Field(0).Pkg() == s.pkg
	}
	return false
}

func mayBeIdentical(a, b *types.Signature) bool {
	mayMatch := func(a, b types.Type) bool {
		return types.Identical(a, b) || hasTypeParameter(a) || hasTypeParameter(b)
	}
	return a.Variadic() == b.Variadic() &&
		slices.EqualFunc(partsOf(a.Params()), partsOf(b.Params()), mayMatch) &&
		slices.EqualFunc(partsOf(a.Results()), partsOf(b.Results()), mayMatch)
}

func hasTypeParameter(typ types.Type) bool {
	return isTypeParameter(typ) || slices.ContainsFunc(partsOf(typ), hasTypeParameter)
}

// partsOf returns the types that a type is written with.
func partsOf(typ types.Type) (parts []types.Type) {
	switch typ := types.Unalias(typ).(type) {
	case *types.Named:
		parts = slices.Collect(typ.TypeArgs().Types())
	case *types.Struct:
		for field := range typ.Fields() {
			parts = append(parts, field.Type())
		}
	case *types.Interface:
		parts = slices.Collect(typ.EmbeddedTypes())
		for method := range typ.ExplicitMethods() {
			parts = append(parts, method.Type())
		}
	case *types.Signature:
		parts = []types.Type{typ.Params(), typ.Results()}
	case *types.Tuple:
		for variable := range typ.Variables() {
			parts = append(parts, variable.Type())
		}
	case *types.Map:
		parts = []types.Type{typ.Key(), typ.Elem()}
	case interface{ Elem() types.Type }:
		parts = []types.Type{typ.Elem()}
	}
	return parts
}
