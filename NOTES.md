# Notes

## Open questions
The spec is silent on these, so each has a working answer.
- **Is zero on the shelf?** Yes. The shelf holds 0 to 999,999,999,999,999, so a grammar with no word for zero misses a number.
- **Where does counting start?** The first place is 1, so the trillionth is 10^12 and the last is 10^15.
- **Do spaces and hyphens count in the order?** Yes. They are letters, and the grammar's alphabet says where they go.

## Rules that must always hold
1. Parsing a number's spelling gives that number back, and text that is no number's spelling is never given a meaning.
2. Asking for the entry at a number's position gives that number back.
3. The shelf's order is the one I'd get by spelling every number and sorting the names by the language's own alphabet.
4. A grammar that misses a number or gives two the same name is refused, with numbers that really show the fault. A sound one within the limits is accepted.
5. A grammar that outgrows the state limit is refused with a reason. No grammar or query crashes the tool.
6. Each sample language compiles in seconds at most, and then thousands of queries take a moment.
