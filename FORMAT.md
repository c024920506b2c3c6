# The .pecha format, version 3

A *number* is an unsigned LEB128 varint. A *label* is a number that picks a text from the file's
dictionary, counting from 0. A *list* is a number, and then that many items.

| Part | What it holds |
|-|-|
| Signature | The five bytes `PECHA` |
| Version | One byte, 3 |
| Dictionary | A list of texts. Each is its size in bytes, as a number, and then its UTF-8 |
| Lines | A list of lines, in reading order |
| Checksum | The CRC-32 (as in gzip) of all that comes before it, in four bytes, lowest first |

A line has these fields:

| Field | Written as |
|-|-|
| Page | A label |
| Line number | A number |
| Flags | A number: the sum of 1 if the text runs on from the previous line, 2 if its highest number follows, and 4 if it has withdrawals |
| Highest number | A number: the highest that any of the line's choices has ever had. It's only there if that choice has been withdrawn or pruned |
| Choices | A list of choices, in order of their starting points |
| Withdrawals | A list of the readings that have ever been withdrawn in the line. Each is its points and its text, written as a choice's are. It's only there if there are any |

A choice has these:

| Field | Written as |
|-|-|
| Its number in the line | A number |
| Points | Two numbers: `from`, and `to - from` |
| Text | A label |
| Score | A number: 0 for a correction, or else 1 plus the score in ten-thousandths |
| Area | Four numbers: `left`, `right - left`, `top` and `bottom - top` |
| Confirmation | A number: 0 if there's none, or else 1 plus the label of the monk's name |

Line numbers, choice numbers, points and pixels all fit in 32 bits. A line begins at point 0, and
ends at its highest point. A reader refuses a file unless all of these hold:

- No text has a control character.
- No two lines have the same page and number, and no two choices in a line have the same number.
- A line's highest number, if it's there, is higher than that of every choice that it holds.
- A list of withdrawals isn't empty, and each of them leads to a higher point.
- Every choice leads to a higher point, and is on a path from its line's beginning to its end.
- In every line, some such path has all the confirmed choices.

## Earlier versions

Version 2 has no withdrawals, so a line's flags are 0 to 3. Version 1 has no highest numbers either, so
they're 0 or 1. Apart from the version byte, all else is the same. `pecha` reads all three versions,
and writes version 3.
