# Reviews

## 2027-01-07, at b47171d
I called the package from a separate project, and found three bugs. None gives a wrong verdict.

I tried 50 odd labels, texts with invisible characters and other scripts, extreme numbers and dates, replaced phrases, and missing values in both logics. I timed wide, deep and folded rules, and large tables. I also explained 8 million rules under 2,000 drawn tables with awkward plain labels, looking for different rules with the same text.

### Bugs, worst first
**1. A phrase of the application's that says "is not" leaves a missing value in doubt.**
- Input: "card" is a text that can be missing, with `CheckPhrases { name: "valid", passes: "is not expired", does_not_pass: "is expired" }`. The rule is `:passes` of that check, in either logic, so it rejects a missing card.
- Right answer: `Card is present and is not expired.` README.md says that where "is not" could leave a doubt, the text settles it. By rule 2 in NOTES.md, the text never suggests that a missing value passes when it doesn't. The package gives just that sentence for `:does_not_pass` in SQL, if the check's two phrases are swapped.
- It gave: `Card is not expired.`
- A replaced phrase does the same. With `:at_most` as "is not more than <value>", a case with no debt on record gets this, where the rule as printed seems to be met:
  ```text
  Rejected, because it does not meet this:
  Debt is not more than $500.
  In this case:
  - debt is missing
  ```

**2. Making a table with plain labels can take over a minute, depending on how its checks are worded.**
- Input: one choice that prefers plain labels, with the 1,000 labels "zone 0" to "zone 999". It has 1,000 checks, "is <value> on day N" and "is not <value> on day N", for N from 0 to 999.
- Right answer: a table in about the 0.4 s that README.md gives for "a field with 1,000 labels and 1,000 checks". With the checks worded "is N miles from <value>", it took 0.25 s.
- It took: 83 s in a built program, and 9 s for 10,000 labels and 100 such checks.
- With 30,000 labels, and 100 checks such as "is within <value> km of depot NAME" whose names differ in length, it took 22 s. Without the preference, that table took 0.02 s.

**3. The variation selectors in Japanese and Mongolian names are escaped.**
- Input: a text field "name" equal to `"葛\u{e0100}城"`, where U+E0100 is the selector that picks a form of 葛. Mongolian `"\u{182d}\u{180b}\u{1820}"` goes the same way.
- Right answer: the name as it was typed. NOTES.md says that variation selectors are left alone after anything but ASCII or a Latin, Greek or Cyrillic letter, and U+FE00 after 神 is.
- It gave: `Name is "葛\u{e0100}城".`, with the backslash and the digits printed. A fact about a case shows the name that way too.

### For the owner to decide
README.md or NOTES.md names the first four gaps, but each could hurt a user.
- **Should a label that suggests a missing value keep its quote marks?** `Status is Missing/Unknown.`, `Status is missing value.` and `Status is absent.` each reject a case whose status is missing. Survey data often has such labels. NOTES.md gives no limit for rule 2.
- **Should more joiners count, now that labels can be plain?** Two labels gave `Status is one of Spain as well as France or Italy.` A label with "/" or "+" is plain too.
- **Should a case be told when its text only looks like the rule's?** With the accent typed separately in the case, the reasons for rejecting it are `Name is "José".` and its fact is `name is "José"`.
- **Should a very deep rule be refused?** Folding 150,000 ids into two-part `any_of` groups panics, which ends a plain program. 100,000 worked. On one field, 10,000 alternating levels of checks took 43 s, where README.md says up to 33 s.
- **Should a table be refused if one phrase is another with its value filled in?** The checks "is <value> far" and "is 2 far" are accepted together, and different rules then read the same. The only other such texts that I found needed a label that's also a field's subject, and a phrase with words after its value. Both seem unlikely in a real table.

## 2027-01-07, at 2dc281d
A second review, from a separate project. I found two more bugs, both in sentences that can be read as another rule. Neither gives a wrong verdict. The code hasn't changed since the review above, so its bugs stand.

I looked at how a check's words meet other fields and values, at facts, and at labels that differ only in punctuation or script. I tried rules 100,000 levels deep in concurrent and isolated tasks, a million checks or ranges that don't merge, and many small calls on a large table. README.md's three samples print what it shows. For 300,000 drawn rules, simplifying twice changed nothing, the simplified rule read as the original did, and the facts had the reasons' fields in their order. I didn't try a build for a web page.

### Bugs, worst first
**1. A check whose phrase begins with another field's subject reads as a condition on that field.**
- Input: the texts "employer" and "country". Employer has `CheckPhrases { name: "based_in", passes: "country is <value>", does_not_pass: "country is not <value>" }`, so that it reads `Employer country is "France"`. Rule A is all of (employer equal to "Acme"; employer passes based_in "France"). Rule B is all of (employer equal to "Acme"; country equal to "France").
- Right answer: different texts, or a refused table. By rule 1 in NOTES.md, what I read accepts exactly the cases that my rule does, and this isn't one of its two limits. A label that says something of another field is already guarded against.
- It gave `Employer is "Acme" and country is "France".` for both. `outline` keeps those words on one line for rule A. Someone who lives in France and works for an Acme elsewhere is accepted by B, and gets this from A:
  ```text
  Rejected, because it does not meet this:
  Employer is "Acme" and country is "France".
  In this case:
  - employer is "Acme"
  ```
- One comparison is enough, if a subject is another subject plus the start of a phrase. A field "email domain", and a check "domain is <value>" on "email", both gave `Email domain is "x".`

**2. Where a marked group says "is" once, a check's last words can seem to cover the value before it.**
- Input: the number "reference" has the check "is <value> digits long". The rule is all of (any of (reference less than 5; reference passes that check with 8); country equal to "France").
- Right answer: `Reference either is less than 5 or is 8 digits long, and …`, or an outline. README.md promises a sentence only if it can be read in one way, and rule 1 applies too. NOTES.md does describe this layout, but repeats the "is" only when both parts begin with a value.
- It gave: `Reference is either less than 5 or 8 digits long, and country is "France".` That reads as "less than 5 digits long, or 8 digits long", yet the reference 123 is rejected.
- The other order goes the same way. With a check "is more than <value> days overdue", any of (balance equal to 0; that check with 30) gave `Balance is either 0 or more than 30 days overdue, and …`. A balance of 500 that's 0 days overdue seems to pass, and is rejected.

### For the owner to decide
- **Should a fact say how a check came out?** It only gives the value. README.md says to make a yes-or-no field a check, and such a field has no real value, so the reason `Account is verified.` came with the fact `account is ""`.
- **Should facts have words of their own?** They use the field's phrase for being equal, as NOTES.md says. In a table that words its rules as demands, `Age must be at least 18.` came with the fact `age must be 17`.
- **Should a case be refused if it passes a check that its field doesn't have?** A case that listed "lat" for "late" was accepted as not overdue, with no warning. The same slip in a condition is refused.
- **Should labels that differ by "ß" and "ss", or by a non-joiner, be allowed together?** The whole table is refused for the towns "Gießen" and "Giessen", or for two Persian words that differ visibly by U+200C.
- **Should README.md's limits name these two costs?** Printing the outline of 10,000 alternating levels made 200 MB of text, which grows with the square of the depth. And each `explain` is slower the more fields the table has that can't be missing. For 10,000 rules of one comparison, it took 0.03 s with 2 such fields, 6.5 s with 10,000 and 83 s with 100,000, where `explain_case` stayed under 0.03 s.
