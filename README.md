# turns

Picks who takes a shared chore when attendance varies. SPEC.md describes it.
