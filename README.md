# What the Herd Left Uneaten

Writes the history of a deep seabed, less whatever the sea pigs ate. SPEC.md has the brief.
