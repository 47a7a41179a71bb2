package lower

import "go/types"

// A line such as "starts.inc" is for the counter that a package variable holds.

// mayBeOnCounter says whether a call has the method of a variable's line, whatever its receiver is.
func (b *builder) mayBeOnCounter(listed listing, callee *types.Func, call invocation) bool {
	if call.selection == nil {
		return false // It's another package's call.
	}
	if listed.contract != nil {
		return !call.isDispatched && b.mayAnswer(listed.function, callee, call)
	}
	return listed.function == callee
}
