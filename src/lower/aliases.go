package lower

import (
	"go/types"
	"slices"
)

// A counter may be reached by many names. Each place that may hold one is a node in a graph, whose
// edges say where it may get one from, in any order of statements. Two places may have the same
// counter if they lead to a common node. A struct, its copies, pointers to it and interfaces that hold
// it are all one counter, and so is whatever gets a listed method by embedding it.

type node struct {
	sources  map[*node]bool
	isHollow bool // It has no counter of its own, so it's nothing to have in common.
	isCopied bool // It leads to what the library made a copy of, which its later copies don't change.
}

func newNode(sources ...*node) *node {
	n := &node{sources: map[*node]bool{}}
	for _, source := range sources {
		n.sources[source] = true
	}
	return n
}

func hollowNode(sources ...*node) *node {
	n := newNode(sources...)
	n.isHollow = true
	return n
}

// reach returns the node and all that it leads to.
func (n *node) reach() []*node { return n.search(true) }

func (n *node) search(withCopied bool) []*node {
	found, isFound := []*node{n}, map[*node]bool{n: true}
	for done := 0; done < len(found); done++ {
		for source := range found[done].sources {
			if !isFound[source] && (withCopied || !source.isCopied) {
				found, isFound[source] = append(found, source), true
			}
		}
	}
	return found
}

// held is a value or a place. If its type isn't a counter's, its node is `lost`.
type held struct {
	*node
	typ        types.Type
	isIndirect bool  // Setting it changes each counter that the node may hold.
	address    *held // the place that it points to, if it's a pointer to a pointer and that's known
}

// overwrite puts the source in each counter that the target may hold.
type overwrite struct{ target, source *node }

type aliases struct {
	*lowering
	libraryHoldings
	given   *node // what other packages may have got from this one
	foreign *node // what they may pass in
	lost    *node // what's been put where it isn't followed, such as in a collection
	nothing *node // what an interface has if its value is no counter
	unseen  *node // what unseen code may return, or pass to a function value

	globals  map[*types.Var]*node // the package's variables
	fields   map[ownedField]*node
	embedded map[string]*node // what embeddedFor has found, by the method's Id

	overwrites []overwrite
	types      []types.Type
	outgoing   []types.Type         // the interfaces with no name that are handed out
	listed     map[*types.Func]bool // whether a line for it has an interface
	forms      map[types.Type]form  // by type parameter
	isCounter  map[types.Type]bool
	isPromoter map[ownedField]bool // Some type gets a listed method through this embedded field.
}

func (l *lowering) newAliases() *aliases {
	a := &aliases{
		lowering:        l,
		libraryHoldings: newLibraryHoldings(),
		given:           hollowNode(),
		nothing:         hollowNode(),
		globals:         map[*types.Var]*node{},
		fields:          map[ownedField]*node{},
		embedded:        map[string]*node{},
		types:           l.declaredTypes(),
		listed:          map[*types.Func]bool{},
		forms:           map[types.Type]form{},
		isCounter:       map[types.Type]bool{nil: false},
		isPromoter:      map[ownedField]bool{},
	}
	a.foreign, a.lost = newNode(a.given), newNode(a.given)
	a.unseen = newNode(a.foreign, a.lost)
	for _, listed := range l.counters {
		a.listed[listed.function] = a.listed[listed.function] || listed.contract != nil
	}
	a.findForms()
	a.findPromoters()
	a.loseMixedFields()
	a.giveExposed()
	return a
}

// mayBeCounter says whether a type's values are followed.
func (a *aliases) mayBeCounter(typ types.Type) bool {
	is, isKnown := a.isCounter[typ]
	if !isKnown {
		is = a.hasListedMethod(typ) || a.isGenericCounter(typ)
		a.isCounter[typ] = is
	}
	return is
}

func (a *aliases) hasListedMethod(typ types.Type) bool { return len(a.pathsToMethods(typ)) > 0 }

// pathsToMethods leaves out a look-alike, such as time.Time's Add, that no listed counter can have.
func (a *aliases) pathsToMethods(typ types.Type) (paths [][]int) {
	for listed, hasInterface := range a.listed {
		object, index, _ := types.LookupFieldOrMethod(typ, true, a.pkg, listed.Name())
		method, isMethod := object.(*types.Func)
		if isMethod && (method.Origin() == listed ||
			(hasInterface || isAbstract(method)) && mayBeIdentical(method.Signature(), listed.Signature())) {
			paths = append(paths, index)
		}
	}
	return paths
}

func (a *aliases) findPromoters() {
	for _, typ := range a.types {
		for _, path := range a.pathsToMethods(typ) {
			for depth, owner := range owners(typ, path)[:len(path)-1] {
				a.isPromoter[a.keyOf(owner, path[depth])] = true
			}
		}
	}
}

// giveExposed covers the variables, fields and collections that other packages can get at.
func (a *aliases) giveExposed() {
	for _, name := range a.pkg.Scope().Names() {
		variable, isVariable := a.pkg.Scope().Lookup(name).(*types.Var)
		if isVariable && a.isPublic(variable) && a.mayBeCounter(variable.Type()) {
			a.given.sources[nodeIn(a.globals, variable)] = true
		}
	}
	for typ := range a.exposed {
		switch shape := typ.Underlying().(type) {
		case *types.Struct:
			for index := range shape.NumFields() {
				a.giveField(typ, index)
			}
		case *types.Interface:
			if typ == shape && a.handedOut[typ] {
				a.outgoing = append(a.outgoing, typ)
			}
		case *types.Slice, *types.Array, *types.Map, *types.Chan, *types.Pointer:
			if a.mayBeCounter(typ) || !slices.ContainsFunc(partsOf(shape), a.mayBeCounter) {
				continue
			}
			if a.handedOut[typ] {
				a.given.sources[a.lost] = true
			} else {
				a.lost.sources[a.foreign] = true
			}
		}
	}
}

func (a *aliases) giveField(owner types.Type, index int) {
	f := shapeOf[*types.Struct](owner).Field(index)
	part := a.fieldIn(held{node: a.lost, typ: owner}, index)
	if !a.mayBeCounter(f.Type()) || part.isIndirect && a.mayBeCounter(owner) {
		return // If it's a counter, it goes wherever its owner does.
	}
	if f.Exported() || f.Embedded() {
		a.given.sources[part.node] = true
	}
	if f.Exported() {
		part.sources[a.foreign] = true
	}
}

func nodeIn[Key comparable](nodes map[Key]*node, key Key) *node {
	if nodes[key] == nil {
		nodes[key] = newNode()
	}
	return nodes[key]
}

// ownedField has no owner for the structs that may be converted, which share their fields by name.
type ownedField struct {
	fieldKey
	owner types.Type
}

func (a *aliases) keyOf(owner types.Type, index int) ownedField {
	key := ownedField{fieldKey: fieldOf(shapeOf[*types.Struct](pointee(owner)), index).key}
	if named := namedOwner(owner); named != nil && !a.converted[named] && !a.exposed[named] {
		key.owner = named
	}
	return key
}

// fieldIn gives an ordinary field the same node in every struct of its type.
func (a *aliases) fieldIn(owner held, index int) held {
	f := shapeOf[*types.Struct](pointee(owner.typ)).Field(index)
	part := held{node: a.lost, typ: f.Type()}
	if !a.mayBeCounter(part.typ) {
		return part
	}
	key := a.keyOf(owner.typ, index)
	if f.Embedded() && (a.isPromoter[key] || f.Pkg() != a.pkg) {
		return held{node: owner.node, typ: part.typ, isIndirect: true}
	}
	part.node = nodeIn(a.fields, key)
	if f.Pkg() != a.pkg {
		a.lose(part.node)
	}
	return part
}

// lose is for a place that code which isn't followed may read and set.
func (a *aliases) lose(place *node) { place.sources[a.lost], a.lost.sources[place] = true, true }

// embeddedFor returns the counters that any type gets such a method from, without being that counter.
func (a *aliases) embeddedFor(method *types.Func) *node {
	if parts := a.embedded[method.Id()]; parts != nil {
		return parts
	}
	parts := nodeIn(a.embedded, method.Id())
	for _, typ := range a.types {
		if object, path, _ := types.LookupFieldOrMethod(typ, true, method.Pkg(), method.Name()); object != nil {
			whole := held{node: newNode(), typ: typ}
			if part := a.fieldsIn(whole, path[:len(path)-1]); part.node != whole.node && a.mayBeCounter(part.typ) {
				parts.sources[part.node] = true
			}
		}
	}
	return parts
}

func (a *aliases) fieldsIn(owner held, path []int) held {
	for _, index := range path {
		owner = a.fieldIn(owner, index)
	}
	return owner
}

// put notes that a value may be stored in a place.
func (a *aliases) put(to, from held) {
	a.loseAddress(from)
	if types.IsInterface(to.typ) {
		a.box(to.typ, from)
	}
	switch isPlaceFollowed, isValueFollowed := a.mayBeCounter(to.typ), a.mayBeCounter(from.typ); {
	case isPlaceFollowed && isValueFollowed:
		a.link(to, from)
	case isPlaceFollowed:
		a.putFromUnfollowed(to, from)
	case isValueFollowed:
		a.putInUnfollowed(to, from)
	}
}

// link lets a place have the counters that a value may have.
func (a *aliases) link(to, from held) {
	if to.isIndirect {
		a.overwrites = append(a.overwrites, overwrite{to.node, from.node})
	} else if to.node != from.node {
		to.sources[from.node] = true
	}
}

// putFromUnfollowed is for a counter's place that's given a value of another type, as by an assertion.
func (a *aliases) putFromUnfollowed(to, from held) {
	if isRawMaterial(from.typ) || a.isLookAlike(from.typ, to.typ) {
		return // The value has no counter in it, so the place gets none that exists elsewhere.
	}
	if a.isOpenInterface(from.typ) {
		a.put(to, held{node: a.unseen, typ: to.typ})
	} else {
		a.link(to, from)
	}
}

// putInUnfollowed is for a value that may be a counter, and goes in a place of another type.
func (a *aliases) putInUnfollowed(to, from held) {
	if a.isLookAlike(to.typ, from.typ) {
		return // The assertion succeeds only if the interface holds no counter.
	}
	if a.isOpenInterface(to.typ) && a.goesOut(types.Unalias(to.typ)) {
		a.given.sources[from.node] = true
	} else if isPointer(to.typ) && !isTypeParameter(from.typ) {
		// Another counter could be copied over this one unseen, as through a *T.
		a.lost.sources[from.node] = true
		a.overwrites = append(a.overwrites, overwrite{from.node, a.lost})
	} else {
		a.link(to, from)
	}
}

// loseAddress is for an address that goes anywhere but to a helper's parameter.
func (a *aliases) loseAddress(v held) {
	if place := v.address; place != nil {
		a.put(a.lostAs(place.typ), *place)
		a.put(*place, a.lostAs(place.typ))
	}
}

// isLookAlike says whether a type is no counter's, though it goes in an interface that's followed.
func (a *aliases) isLookAlike(typ, holder types.Type) bool {
	return !a.mayBeCounter(typ) && !types.IsInterface(typ) &&
		a.mayBeCounter(holder) && types.IsInterface(holder) && !isTypeParameter(holder)
}

// give is for a value that's passed or returned to code that can't be seen.
func (a *aliases) give(v held) {
	a.loseAddress(v)
	if a.mayBeCounter(v.typ) {
		a.given.sources[v.node] = true
	}
}

// isOpenInterface says whether what a type holds isn't followed, and may come from other packages.
func (a *aliases) isOpenInterface(typ types.Type) bool {
	return !a.mayBeCounter(typ) && types.IsInterface(typ) && (!a.isOwnType(typ) || a.exposed[types.Unalias(typ)])
}

// goesOut says whether other packages may get a value of an interface type.
func (a *aliases) goesOut(typ types.Type) bool {
	if named, isNamed := typ.(*types.Named); isNamed {
		return named.TypeArgs().Len() > 0 || a.handedOut[named]
	}
	return hasTypeParameter(typ) || slices.ContainsFunc(a.outgoing, func(other types.Type) bool {
		return types.Identical(typ, other)
	})
}

// isRawMaterial covers nil, and what makes a new counter if it's converted, such as a name.
func isRawMaterial(typ types.Type) bool {
	basic := shapeOf[*types.Basic](typ)
	isPlain := basic != nil && basic.Kind() != types.UnsafePointer
	return !isTypeParameter(typ) && (isPlain || shapeOf[*types.Signature](typ) != nil)
}

// Once overwrites have come to this many nodes, each is taken to change all that any of them may.
const maxOverwritten = 1 << 20

// applyOverwrites has to come after all of the other edges have been added.
func (a *aliases) applyOverwrites() {
	for hasGrown, work := true, 0; hasGrown; {
		hasGrown = false
		for _, overwrite := range a.overwrites {
			for _, changed := range overwrite.target.search(!overwrite.source.isCopied) {
				hasGrown = hasGrown || !changed.sources[overwrite.source]
				changed.sources[overwrite.source] = true
				work++
			}
			if work > maxOverwritten && len(a.overwrites) > 1 {
				a.joinOverwrites()
				hasGrown = true
				break
			}
		}
	}
}

func (a *aliases) joinOverwrites() {
	joined := overwrite{newNode(), newNode()}
	for _, each := range a.overwrites {
		joined.target.sources[each.target], joined.source.sources[each.source] = true, true
	}
	a.overwrites = []overwrite{joined}
	a.blur(a.startUp) // No one function is to blame.
}

// blur has the report say that a function's counters weren't all kept apart.
func (l *lowering) blur(function int) {
	if !slices.Contains(l.program.Blurred, function) {
		l.program.Blurred = append(l.program.Blurred, function)
	}
}
