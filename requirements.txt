# src/outline.py needs only Python's standard library.
