# contact
A package that decides exactly when moving points and edges first touch. SPEC.md describes it.
