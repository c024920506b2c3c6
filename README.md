# pecha

Stores the alternative readings of scanned Tibetan lines, searches through them, and narrows them as
scholars make corrections.
