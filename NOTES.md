# Notes

## Open questions
- **What is a self-contained package?** Here it's one folder that imports only Go's standard
  library. A package that imports anything else, or uses cgo, is refused.
- **May other packages call a recorder that's exported?** If they might, all of its labels would be
  unbounded, and the report would say nothing. So only this package's calls are counted, and the
  report says so. Every other exported function is taken to be called with anything.

## Rules that must always hold
1. The service never emits more series than the ceiling that I was given.
2. A label fed by unrestricted outside text is always reported as unbounded.
3. A combination recorded in several places counts once.
4. A metric's ceiling never exceeds the product of its labels' separate value counts.
5. No other label would save me more than the one that I'm told to drop.
6. If my package or my list of recorders can't be understood, I get an error and not a number.
