package lower

import (
	"go/types"
	"math/big"
)

// These types mirror those in program.stet, which says what they mean.

type Program struct {
	Functions       []Function
	Cells           []Cell
	Tables          []Table
	Texts           []string
	Origins         []string
	PublicRecorders []string
	LeftOut         []string
	Blurred         []int
}

type Function struct {
	Name           string
	Origin         int
	Crowded        int
	Slots          []Kind
	ParameterCount int
	ResultCount    int
	PassedOn       []int
	Blocks         []Block

	outline
}

type Cell struct {
	Kind   Kind
	Starts Start
	Origin int
}

type Start string

const (
	StartsEmpty   Start = "empty"
	StartsZero    Start = "zero"
	StartsUnknown Start = "unknown"
)

type Table struct{ Rows []Row }

type Row struct {
	Key   *big.Int
	Items []Item
}

// Item is a cell, unless it has a Constant.
type Item struct {
	Cell     int
	Constant *big.Int
}

type Block struct {
	Steps []Step
	Next  []int
}

type Step struct {
	Action  Action
	Index   int    // of the action's origin, cell, function, recorder or position
	Blame   int    // the origin of any other set that it changes
	Name    string // of the action's comparison or operation
	Inputs  []Operand
	Outputs []int

	site   *callSite   // for a Call or a Record that depends on which counter it's given
	method *types.Func // for an Escape that happens only if another package can have a version of this
}

type Action int

const (
	Assign Action = iota
	Unknown
	Compute
	Assume
	Load
	Store
	LookUp
	Call
	Record
	List
	Put
	Delete
	Overlay
	Append
	AppendAny // is an Append whose second list may be empty
	ItemAt

	// These are gone once the losses have been added.
	Clone   // is an Assign that shares no storage
	Reslice // is an Unknown that shares its input's storage
	Escape  // lets anything change its input from now on
	Give    // puts its input in a cell, as a Store does, but only for what they then share
	Lend    // is a Give that lasts only until the function returns
	Take    // is the other end of a Give, for a set that's already in its slot
	Yield   // lets code that can't be seen run
)

type Comparison string

const (
	Equal    Comparison = "equal"
	NotEqual Comparison = "not_equal"
	Less     Comparison = "less"
	AtMost   Comparison = "at_most"
)

type Operation string

const (
	Add         Operation = "add"
	Subtract    Operation = "subtract"
	Multiply    Operation = "multiply"
	Divide      Operation = "divide"
	Remainder   Operation = "remainder"
	BitAnd      Operation = "bit_and"
	Convert     Operation = "convert"
	Concatenate Operation = "concatenate"
	Slice       Operation = "slice"
	Length      Operation = "length"
	Decimal     Operation = "decimal"
	LowerCase   Operation = "lower_case"
	UpperCase   Operation = "upper_case"
	TrimSpace   Operation = "trim_space"
	HasPrefix   Operation = "has_prefix"
	HasSuffix   Operation = "has_suffix"
	Contains    Operation = "contains"
)

// Operand is a slot, unless it has a Constant.
type Operand struct {
	Slot     int
	Constant *big.Int
}

type Kind struct {
	Class    Class
	Bits     uint // only for a Number
	IsSigned bool
	Length   int // for a LabelSet that has just its first items
}

type Class int

const (
	Reference Class = iota
	Text
	Number
	LabelSet
)

// Range returns the least and the greatest value of a Number.
func (k Kind) Range() (low, high *big.Int) {
	count := new(big.Int).Lsh(big.NewInt(1), k.Bits)
	low = new(big.Int)
	if k.IsSigned {
		low.Rsh(count, 1).Neg(low)
	}
	return low, count.Add(count, low).Sub(count, big.NewInt(1))
}
