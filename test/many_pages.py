#!/usr/bin/env python3
"""Has the built server leave as many "moved" pages as fit, and take them away again."""
from support.large_trees import DOCUMENTS, leave_and_undo

leave_and_undo({f"old/{n}.md": "[](0.md)" for n in range(DOCUMENTS // 2)}, "old/", "new docs/")
