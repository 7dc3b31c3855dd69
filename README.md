# pin-lyrics

Times an album's lyrics through an unreliable outside aligner. It's being built: see SPEC.md.
