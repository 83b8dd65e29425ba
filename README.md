# Sewing Line Balance Board

A TCP server that mirrors the bundles on a T-shirt line. SPEC.md says what it's for.
