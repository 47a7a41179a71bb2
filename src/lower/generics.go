package lower

import "go/types"

// Generic code is traced with the types that it's written with, so a place may have one type there and
// another in plain code. A type parameter is followed if it may stand for a counter anywhere.

// form says how a value may have a counter. A type parameter has the forms of all of its arguments.
type form uint8

const (
	byValue     form = 1 << iota
	byReference      // a pointer to one, or an interface with its method
	concealed        // any other interface, or a pointer to a reference
)

func (a *aliases) formOf(typ types.Type) (found form) {
	switch {
	case isTypeParameter(typ):
		return a.forms[types.Unalias(typ)]
	case isPointer(typ) && !isNamed(typ):
		inner := a.formOf(pointee(typ))
		if inner&byValue != 0 {
			found |= byReference
		}
		if inner&^byValue != 0 {
			found |= concealed
		}
	case types.IsInterface(typ) && a.hasListedMethod(typ):
		return byReference
	case types.IsInterface(typ):
		return concealed
	case a.hasListedMethod(typ):
		return byValue
	}
	return found
}

func isNamed(typ types.Type) bool {
	_, is := types.Unalias(typ).(*types.Named)
	return is
}

// isGenericCounter covers T, and *T if that's never a pointer to a reference.
func (a *aliases) isGenericCounter(typ types.Type) bool {
	if isTypeParameter(typ) {
		return a.formOf(typ)&^concealed != 0
	}
	return isTypeParameter(pointee(typ)) && a.formOf(typ) == byReference
}

// findForms has to come before any type is asked about, since an argument may be another parameter.
func (a *aliases) findForms() {
	arguments := a.typeArguments()
	for hasGrown := true; hasGrown; {
		hasGrown = false
		for parameter, all := range arguments {
			for _, argument := range all {
				if more := a.formOf(argument) &^ a.forms[parameter]; more != 0 {
					a.forms[parameter], hasGrown = a.forms[parameter]|more, true
				}
			}
		}
	}
}

// loseMixedFields is for the generic fields that only some of the code that uses them follows.
func (a *aliases) loseMixedFields() {
	for _, typ := range a.types {
		shape, isStruct := typ.Underlying().(*types.Struct)
		for index := 0; isStruct && index < shape.NumFields(); index++ {
			if f := shape.Field(index).Type(); hasTypeParameter(f) && a.formOf(f)&concealed != 0 {
				a.lose(nodeIn(a.fields, a.keyOf(typ, index)))
			}
		}
	}
}

// typeArguments covers the package's own type parameters. A method's stand for its type's.
func (l *lowering) typeArguments() map[types.Type][]types.Type {
	arguments := map[types.Type][]types.Type{}
	for name, instance := range l.info.Instances {
		object := l.info.Uses[name]
		if generic, is := object.Type().(interface{ TypeParams() *types.TypeParamList }); is && object.Pkg() == l.pkg {
			for at := range generic.TypeParams().Len() {
				parameter := generic.TypeParams().At(at)
				arguments[parameter] = append(arguments[parameter], instance.TypeArgs.At(at))
			}
		}
	}
	for _, method := range l.declared {
		own := method.Signature().RecvTypeParams()
		for at := range own.Len() {
			owner := types.Unalias(pointee(method.Signature().Recv().Type())).(*types.Named)
			arguments[own.At(at)] = []types.Type{owner.TypeParams().At(at)}
		}
	}
	return arguments
}
