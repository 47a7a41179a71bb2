package lower

import (
	"go/ast"
	"go/types"
)

// A type is exposed if other packages can get hold of its values. They can then set its exported
// fields and call its exported methods, as encoding/json and net/http do even to package main.

type exposure struct {
	exposed   map[types.Type]bool
	handedOut map[types.Type]bool         // false for an interface or a collection that only comes in
	storedIn  map[types.Type][]types.Type // what each of the package's own interfaces may hold
}

// exposeDeclarations covers the package's API, and whatever it uses of another's. It covers type
// arguments too, since what generic code does with them isn't followed.
func (l *lowering) exposeDeclarations() {
	for _, name := range l.pkg.Scope().Names() {
		if object := l.pkg.Scope().Lookup(name); l.isPublic(object) {
			l.exposeObject(object)
		}
	}
	for _, file := range l.files {
		for node := range ast.Preorder(file) {
			name, _ := node.(*ast.Ident)
			if object := l.info.Uses[name]; object != nil && object.Pkg() != l.pkg {
				l.exposeObject(object)
			}
			for argument := range l.info.Instances[name].TypeArgs.Types() {
				l.expose(argument)
			}
		}
	}
}

func (l *lowering) exposeObject(object types.Object) {
	if function, isFunction := object.(*types.Func); isFunction {
		l.exposeFunction(function)
		return
	}
	_, isType := object.(*types.TypeName)
	l.exposeAs(object.Type(), !isType || !types.IsInterface(object.Type()))
}

// exposeFunction hands out no parameter that's an interface, or a collection that's only read. If it's
// the library's, callLibrary hands out the interfaces that it's really given.
func (l *lowering) exposeFunction(function *types.Func) {
	signature := function.Signature()
	for at := range signature.Params().Len() {
		parameter, isPacked := parameterAt(signature, at, false)
		isTakenIn := types.IsInterface(parameter.Type())
		if function.Pkg() == l.pkg {
			isTakenIn = isTakenIn || l.isOnlyRead(parameter)
		} else if _, item := itemTypes(parameter.Type()); isPacked {
			isTakenIn = types.IsInterface(item)
		}
		l.exposeAs(parameter.Type(), !isTakenIn)
	}
	l.expose(signature.Results())
}

func (l *lowering) isOnlyRead(v *types.Var) bool {
	switch v.Type().Underlying().(type) {
	case *types.Slice, *types.Array, *types.Map:
		return l.newReadChecker().variableOnlyRead(v, false)
	}
	return false
}

func (l *lowering) expose(typ types.Type) { l.exposeAs(typ, true) }

func (l *lowering) exposeAs(typ types.Type, isHandedOut bool) {
	typ = types.Unalias(typ)
	if l.handedOut[typ] || l.exposed[typ] && !isHandedOut {
		return
	}
	l.exposed[typ], l.handedOut[typ] = true, isHandedOut
	exposeItem := func(item types.Type) { l.exposeAs(item, isHandedOut || !types.IsInterface(item)) }

	switch typ := typ.(type) {
	case *types.Named:
		l.exposeAs(typ.Origin(), isHandedOut)
		l.exposeAs(typ.Origin().Underlying(), isHandedOut)
		for method := range typ.Origin().Methods() {
			if method.Exported() {
				l.exposeFunction(method)
			}
		}
		for _, stored := range l.storedIn[typ] {
			l.exposeAs(stored, isHandedOut)
		}
	case *types.Struct:
		for i := range typ.NumFields() {
			f := fieldOf(typ, i)
			if f.Exported() {
				l.openField(f, "which other packages can set")
			}
			if f.Exported() || f.Embedded() {
				l.expose(f.Type())
			}
		}
	case *types.Interface:
		for method := range typ.Methods() {
			l.expose(method.Type())
		}
	case *types.Signature:
		l.expose(typ.Params())
		l.expose(typ.Results())
	case *types.Tuple:
		for variable := range typ.Variables() {
			l.expose(variable.Type())
		}
	case *types.Map:
		exposeItem(typ.Key())
		exposeItem(typ.Elem())
	case interface{ Elem() types.Type }:
		exposeItem(typ.Elem())
	}
}

// putInInterface exposes a type, unless the interface is one that the package keeps to itself.
func (b *builder) putInInterface(typ, holder types.Type) {
	holder = types.Unalias(holder)
	if !b.isOwnType(holder) {
		b.handOver(typ)
		return
	}
	b.storedIn[holder] = append(b.storedIn[holder], typ)
	if b.exposed[holder] {
		b.exposeAs(typ, b.handedOut[holder])
	}
}

// assertType notes that a value may move to another interface, or may have been made elsewhere.
func (b *builder) assertType(subject, asserted ast.Expr) {
	typ := b.info.TypeOf(asserted)
	if types.IsInterface(typ) {
		b.handOver(b.info.TypeOf(subject))
	}
	if types.IsInterface(typ) || !b.isOwnType(pointee(typ)) {
		b.expose(typ)
	}
}

func (l *lowering) isOwnType(typ types.Type) bool {
	named, isNamed := types.Unalias(typ).(*types.Named)
	return isNamed && named.Obj().Pkg() == l.pkg && named.TypeParams().Len() == 0
}

// isReachable says whether other packages can call a function by its name.
func (l *lowering) isReachable(function *types.Func) bool {
	receiver := function.Signature().Recv()
	if receiver == nil {
		return l.isPublic(function)
	}
	owner, isNamed := types.Unalias(pointee(receiver.Type())).(*types.Named)
	return function.Exported() && (!isNamed || l.exposed[owner.Origin()])
}

// foreignMethods returns the Ids of the methods that another package's value may have here. It has to
// come after all of the functions and initializers have been lowered.
func (l *lowering) foreignMethods() map[string]bool {
	ids := map[string]bool{}
	for typ := range l.exposed {
		if !types.IsInterface(typ) && !isPointer(typ) {
			typ = types.NewPointer(typ)
		}
		for selection := range types.NewMethodSet(typ).Methods() {
			if method := selection.Obj().(*types.Func); isAbstract(method) || method.Pkg() != l.pkg {
				ids[method.Id()] = true
			}
		}
	}
	return ids
}
