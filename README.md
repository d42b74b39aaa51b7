# Bulk Folder Reorganizer

An HTTP service that renames and moves a team's documents in bulk, and repairs the links between
them. SPEC.md says what it's for, and NOTES.md lists the rules that it keeps.
