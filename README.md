# Plate Spinner's Endless Round

Finds a repeating route that keeps plates spinning, and animates it. See SPEC.md.
