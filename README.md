# Sales Credit Disputes

An HTTP service that resolves competing claims to a sale. SPEC.md has the brief.
