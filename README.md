# backdrop

Separates a slowly varying background from the peaks that ride on it. SPEC.md has the brief.
