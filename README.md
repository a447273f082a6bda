# Contested package name round

An HTTP service that gathers sealed claims on released package names, and awards them by evidence
and then by lot. SPEC.md describes it.
