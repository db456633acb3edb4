# biaslock

Biased object locks, as SPEC.md describes them.
