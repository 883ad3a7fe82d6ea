# shapes

Decides whether two nonrecursive types hold the same information, and builds converters in both
directions. SPEC.md says what it has to do.
