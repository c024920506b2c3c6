# The .pecha format, version 1

A *number* is an unsigned LEB128 varint. A *label* is a number that picks a text from the file's
dictionary, counting from 0. A *list* is a number, and then that many items.

| Part | What it holds |
|-|-|
| Signature | The five bytes `PECHA` |
| Version | One byte, 1 |
| Dictionary | A list of texts. Each is its size in bytes, as a number, and then its UTF-8 |
| Lines | A list of lines, in reading order |
| Checksum | The CRC-32 (as in gzip) of all that comes before it, in four bytes, lowest first |

A line has these fields:

| Field | Written as |
|-|-|
| Page | A label |
| Line number | A number |
| Flags | A number: 1 if the text runs on from the previous line, and otherwise 0 |
| Choices | A list of choices, in order of their starting points |

A choice has these:

| Field | Written as |
|-|-|
| Its number in the line | A number |
| Points | Two numbers: `from`, and `to - from` |
| Text | A label |
| Score | A number: 0 for a correction, or else 1 plus the score in ten-thousandths |
| Area | Four numbers: `left`, `right - left`, `top` and `bottom - top` |
| Confirmation | A number: 0 if there's none, or else 1 plus the label of the monk's name |

Line numbers, choice numbers, points and pixels all fit in 32 bits. A line begins at point 0, and
ends at its highest point. A reader refuses a file unless all of these hold:

- No text has a control character.
- No two lines have the same page and number, and no two choices in a line have the same number.
- Every choice leads to a higher point, and is on a path from its line's beginning to its end.
- In every line, some such path has all the confirmed choices.
