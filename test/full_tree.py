#!/usr/bin/env python3
"""Gives the built server as many documents and links as it takes, and moves them all."""
from support.large_trees import reorganize

reorganize(prose_bytes=32 << 20)  # slow/extremes.py tries the most that's allowed.
