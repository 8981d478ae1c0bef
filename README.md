# Thousands of Tiny Files

A TCP server that takes folders from hackathon teams in evenly sized parcels. SPEC.md describes it.
