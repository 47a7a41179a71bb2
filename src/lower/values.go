package lower

import (
	"go/constant"
	"go/types"
	"math/big"
)

// value is a Go value, with an operand for each of its kinds, and then for any sets.
type value struct {
	typ    types.Type
	leaves []Operand
}

func number(n int) Operand { return Operand{Constant: big.NewInt(int64(n))} }

var (
	zero = number(0)
	one  = number(1)

	someObject = one // a reference that isn't nil, and of which nothing more is known

	textKind = Kind{Class: Text}
	boolKind = Kind{Class: Number, Bits: 1}
)

// kindsOf flattens a type: a struct or a tuple has the kinds of all of its parts, in order.
func kindsOf(typ types.Type) (kinds []Kind) {
	switch shape := typ.Underlying().(type) {
	case *types.Struct:
		for field := range shape.Fields() {
			kinds = append(kinds, kindsOf(field.Type())...)
		}
	case *types.Tuple:
		for variable := range shape.Variables() {
			kinds = append(kinds, kindsOf(variable.Type())...)
		}
	default:
		kinds = []Kind{scalarKind(typ)}
	}
	return kinds
}

// scalarKind calls every type a reference but strings, integers and bools.
func scalarKind(typ types.Type) Kind {
	basic, isBasic := types.Default(typ).Underlying().(*types.Basic)
	switch {
	case isBasic && basic.Info()&types.IsString != 0:
		return textKind
	case isBasic && basic.Info()&types.IsBoolean != 0:
		return boolKind
	case isBasic && basic.Info()&types.IsInteger != 0:
		return Kind{Class: Number, Bits: uint(8 * sizes.Sizeof(basic)), IsSigned: basic.Info()&types.IsUnsigned == 0}
	}
	return Kind{Class: Reference}
}

// pointee returns what a pointer points to, and any other type as it is.
func pointee(typ types.Type) types.Type {
	if pointer := shapeOf[*types.Pointer](typ); pointer != nil {
		return pointer.Elem()
	}
	return typ
}

// shapeOf returns a type's underlying type if that's a T, or else nil. For a type parameter, it
// looks through the types that the constraint allows.
func shapeOf[T types.Type](typ types.Type) (shape T) {
	for _, candidate := range underlyingTypes(typ, isTypeParameter(typ)) {
		if found, ok := candidate.(T); ok {
			return found
		}
	}
	return shape
}

func underlyingTypes(typ types.Type, isConstraint bool) (found []types.Type) {
	switch shape := typ.Underlying().(type) {
	case *types.Union:
		for term := range shape.Terms() {
			found = append(found, underlyingTypes(term.Type(), true)...)
		}
		return found
	case *types.Interface:
		if isConstraint {
			for embedded := range shape.EmbeddedTypes() {
				found = append(found, underlyingTypes(embedded, true)...)
			}
			return found
		}
	}
	return []types.Type{typ.Underlying()}
}

func isTypeParameter(typ types.Type) bool {
	_, is := types.Unalias(typ).(*types.TypeParam)
	return is
}

func scalar(typ types.Type, leaf Operand) value { return value{typ, []Operand{leaf}} }

func zeroOf(typ types.Type) value {
	leaves := make([]Operand, len(kindsOf(typ)))
	for i := range leaves {
		leaves[i] = zero
	}
	return value{typ, leaves}
}

func (v value) isNil() bool { return v.typ == types.Typ[types.UntypedNil] }

func (b *builder) constant(typ types.Type, known constant.Value) value {
	typ = types.Default(typ)
	switch kind := scalarKind(typ); {
	case kind == textKind:
		return scalar(typ, b.text(constant.StringVal(known)))
	case known.Kind() == constant.Bool: // Its type may be a type parameter, which a branch can test.
		if constant.BoolVal(known) {
			return scalar(typ, one)
		}
		return scalar(typ, zero)
	case kind.Class == Number:
		exact, _ := new(big.Int).SetString(constant.ToInt(known).ExactString(), 10)
		return scalar(typ, Operand{Constant: exact})
	}
	return scalar(typ, someObject)
}

// unknown returns any value that the type can have in this package.
func (b *builder) unknown(typ types.Type, from origin) value {
	var parts []value
	switch shape := typ.Underlying().(type) {
	case *types.Struct:
		for i := range shape.NumFields() {
			parts = append(parts, b.load(b.selectField(place{typ: typ, from: from}, i)))
		}
	case *types.Tuple:
		for variable := range shape.Variables() {
			parts = append(parts, b.unknown(variable.Type(), from))
		}
	default:
		return value{typ, b.produce(Step{Action: Unknown, Index: b.originIndex(from)}, scalarKind(typ))}
	}
	return value{typ, leavesOf(parts)}
}

func leavesOf(values []value) (leaves []Operand) {
	for _, v := range values {
		leaves = append(leaves, v.leaves...)
	}
	return leaves
}

// snapshot copies a value, so that assigning to its variable doesn't change it.
func (b *builder) snapshot(v value) value {
	return value{v.typ, b.produce(Step{Action: Assign, Inputs: v.leaves}, b.variableKinds(v.typ)[:len(v.leaves)]...)}
}

// split takes a tuple's operands apart.
func split(tuple *types.Tuple, leaves []Operand) (parts []value) {
	for variable := range tuple.Variables() {
		width := len(kindsOf(variable.Type()))
		parts, leaves = append(parts, value{variable.Type(), leaves[:width:width]}), leaves[width:]
	}
	return parts
}

// convert does any conversion, including the implicit one of an assignment or an argument. It loses
// a set, which pass doesn't.
func (b *builder) convert(v value, to types.Type, from origin) value {
	if v = b.escape(v, from); v.isNil() {
		return zeroOf(to)
	}
	b.noteConversion(v.typ, to)
	switch {
	case types.Identical(v.typ, to):
		return v
	case isTypeParameter(v.typ) || isTypeParameter(to):
		b.handOver(v.typ)
	case types.IsInterface(to):
		b.putInInterface(v.typ, to)
		if types.IsInterface(v.typ) {
			return value{to, v.leaves}
		}
		return scalar(to, someObject)
	case isPointer(to) && types.IsInterface(pointee(to)):
		b.expose(v.typ) // One variable now has two interface types.
		b.expose(to)
	case types.IdenticalIgnoreTags(types.Default(v.typ).Underlying(), to.Underlying()):
		return value{to, v.leaves}
	case scalarKind(v.typ).Class == Number && scalarKind(to).Class == Number:
		return b.compute(Convert, to, from, v.leaves[0])
	}
	return b.unknown(to, from)
}
