# Cascading Cleanup Planner

A cluster inventory service on Postgres, which previews and carries out deletions through shared ownership links. SPEC.md describes it.
