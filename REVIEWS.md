# Reviews

## 2027-01-07, at b47171d
I called the package from a separate project, and found three bugs. None gives a wrong verdict.

I tried 50 odd labels, texts with invisible characters and other scripts, extreme numbers and dates, replaced phrases, and missing values in both logics. I timed wide, deep and folded rules, and large tables. I also explained 8 million rules under 2,000 drawn tables with awkward plain labels, looking for different rules with the same text.

### Bugs, worst first
**1. A phrase of the application's that says "is not" leaves a missing value in doubt.**
- Input: "card" is a text that can be missing, with `CheckPhrases { name: "valid", passes: "is not expired", does_not_pass: "is expired" }`. The rule is `:passes` of that check, in either logic, so it rejects a missing card.
- Right answer: `Card is present and is not expired.` README.md says that where "is not" could leave a doubt, the text settles it. By rule 2 in NOTES.md, the text never suggests that a missing value passes when it doesn't. The package gives just that sentence for `:does_not_pass` in SQL, if the check's two phrases are swapped.
- It gave: `Card is not expired.`
- A replaced phrase does the same. With `:at_most` as "is not more than <value>", a case with no debt on record gets this, where the rule as printed seems to be met:
  ```text
  Rejected, because it does not meet this:
  Debt is not more than $500.
  In this case:
  - debt is missing
  ```

**2. Making a table with plain labels can take over a minute, depending on how its checks are worded.**
- Input: one choice that prefers plain labels, with the 1,000 labels "zone 0" to "zone 999". It has 1,000 checks, "is <value> on day N" and "is not <value> on day N", for N from 0 to 999.
- Right answer: a table in about the 0.4 s that README.md gives for "a field with 1,000 labels and 1,000 checks". With the checks worded "is N miles from <value>", it took 0.25 s.
- It took: 83 s in a built program, and 9 s for 10,000 labels and 100 such checks.
- With 30,000 labels, and 100 checks such as "is within <value> km of depot NAME" whose names differ in length, it took 22 s. Without the preference, that table took 0.02 s.

**3. The variation selectors in Japanese and Mongolian names are escaped.**
- Input: a text field "name" equal to `"葛\u{e0100}城"`, where U+E0100 is the selector that picks a form of 葛. Mongolian `"\u{182d}\u{180b}\u{1820}"` goes the same way.
- Right answer: the name as it was typed. NOTES.md says that variation selectors are left alone after anything but ASCII or a Latin, Greek or Cyrillic letter, and U+FE00 after 神 is.
- It gave: `Name is "葛\u{e0100}城".`, with the backslash and the digits printed. A fact about a case shows the name that way too.

### For the owner to decide
README.md or NOTES.md names the first four gaps, but each could hurt a user.
- **Should a label that suggests a missing value keep its quote marks?** `Status is Missing/Unknown.`, `Status is missing value.` and `Status is absent.` each reject a case whose status is missing. Survey data often has such labels. NOTES.md gives no limit for rule 2.
- **Should more joiners count, now that labels can be plain?** Two labels gave `Status is one of Spain as well as France or Italy.` A label with "/" or "+" is plain too.
- **Should a case be told when its text only looks like the rule's?** With the accent typed separately in the case, the reasons for rejecting it are `Name is "José".` and its fact is `name is "José"`.
- **Should a very deep rule be refused?** Folding 150,000 ids into two-part `any_of` groups panics, which ends a plain program. 100,000 worked. On one field, 10,000 alternating levels of checks took 43 s, where README.md says up to 33 s.
- **Should a table be refused if one phrase is another with its value filled in?** The checks "is <value> far" and "is 2 far" are accepted together, and different rules then read the same. The only other such texts that I found needed a label that's also a field's subject, and a phrase with words after its value. Both seem unlikely in a real table.
