# preload
A TCP server that preloads the parts of a game least likely to change before launch. SPEC.md describes it.
