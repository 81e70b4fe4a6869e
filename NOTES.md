# Notes

## Open questions about the spec
None.

## Rules that must always hold
1. What I read accepts exactly the cases that my rule accepts.
2. If my rule lets a missing value through, the text says so, and if it doesn't, the text never suggests that it does.
3. I never have to guess how "and" and "or" are grouped, whatever the values and the phrases contain.
4. I can always tell whether a bound itself is included, so a range is never a bare "between 18 and 65".
5. A rule that the phrase table can't describe is refused, and never described in part.
6. The verdict on a case is always the rule's own, whether or not labels are plain.
7. The reasons for a verdict are enough by themselves. Any case that fails the reasons for a rejection is rejected too, and any case that meets the reasons for an acceptance is accepted too.
8. A rejection never lists a part that the case meets, and an acceptance never lists one that it fails. All that a group says about one field is one part.
9. Only a field that asks for plain labels gets them. Asking changes nothing but the quoting of that field's labels, and never whether a table is accepted.
10. Every fact is true of the case.

Rules 1 to 4 hold of the reasons too, taken as a rule of their own. Rules 1, 2, 3 and 10 have limits, which README.md lists.

## Other rules that a user would notice
### Merging
- Comparisons merge within a group. A condition that several subgroups share isn't factored out of them, and a subgroup about several fields isn't compared with what's outside it.
- Numbers and dates aren't assumed to be whole steps apart, so "more than 17" never becomes "at least 18". A choice's list isn't assumed to be complete, so "not A" never becomes "B".
- The application's checks are never merged with bounds or with each other, except that a repeated one is stated once. So "is lucky and is not lucky" is stated as it stands, and not every rule that matches nothing says so.
- A part is left out if merging shows that it's always true or always false, and it can't affect the answer. If the whole is, the text is "Every case matches" or "No case matches". An empty `all_of` is true, and an empty `any_of` is false.
- A missing value isn't in an empty list, even in SQL, so `none_of([])` accepts it.
- `simplify` has no phrase table, so it refuses nothing, and a phrase's words never make it add "present". It orders texts by their bytes, and numbers before dates before texts.

### Layout
- Length alone never makes an outline. But the test for a sentence is cautious, so a few conditions that a careful reader could follow as one become outlines.
- A group's fields come in order of first mention, and then its subgroups. For one field, "missing" or "present" comes first, then single values in ascending order, then ranges, then the application's checks. Choices are in the order of their codes, and not their labels. A sentence moves a marked group to the end.
- "Either A or B" also accepts a case where both are true.
- A marked group doesn't share its "is" if two of its parts would then begin with a value, as in "either is 2027-03-01 or is 2027-06-01 at the earliest". Nor does it if two have values, and a check or a replaced phrase goes on after its value, whichever part comes first. A sign such as "%" counts as going on, but a full stop, a closing bracket, a unit and a built-in phrase's words don't. The digits in a phrase such as "is 3 digits long" count as a value, and a range or a list is one value.
- The first letter is capitalized if it's a Latin one, unless the first word has capitals of its own, as "iPhone" does. So "β level" stays as it is, but "mg per dose" becomes "Mg per dose".
- A sentence that ends with an abbreviation, such as "lbs.", gets no second full stop.

### Values and labels
- Numbers are never rounded, and have no separators for thousands. Dates are written as 2027-03-01. A check's numeric operand has no unit. A minus sign goes before the unit, as in "-$9.50", even if that's a word, as in "-level 1".
- Inside a quoted text, double quote marks and their lookalikes, backslashes, line breaks, invisible characters and unusual spaces are escaped. Some scripts and emoji need zero-width joiners, non-joiners, the variation selectors U+FE00 to U+FE0F and the wide space, so those are left alone after anything but ASCII or a Latin, Greek or Cyrillic letter. In a quoted label, only the quote marks and backslashes are escaped, and in a plain one nothing is.
- A field that isn't a choice may prefer plain labels, to no effect. A code that a choice doesn't list is always quoted.
- A label that could be misread keeps its quote marks wherever it's shown, even alone, and doesn't make an outline. That's a label which:
  - has a joiner, as "Trinidad and Tobago" and "Korea, South" do
  - has the word "missing", whatever its capitals and the punctuation around it, as "Missing/Unknown" does
  - could read as a built-in phrase or one of its field's, as "present" and "not employed" could, or "verified" if a check says "is verified"
  - has a field's subject, followed by "is" or the first word of one of that field's phrases, as "age is under 18" does
  - ends with a colon, or is another label plus a full stop, as "Inc." is beside "Inc"
- A label that reads as a number or a date is quoted only as a check's operand, which could be one.
- In deciding whether a label reads as a phrase, punctuation around it is ignored, as in "(missing)". The built-in phrases count even if they're replaced or the field is never missing, but those for bounds don't, so "at least 5 years" is plain. Each side of a phrase such as "is blank or unknown" counts too, if the phrase is for missing or present, or if a list of labels could spell it.

### Reasons and facts
- The reasons for a verdict are merged, worded and laid out as a rule of their own, so they state what the rule asks for, and never its opposite.
- The facts cover the checks that the reasons mention, once each and in the order of the text. If the reasons have a check with no operand, and say nothing else of its field but "missing" or "present", the field's value is left out. A missing field has only the fact that it's missing, in its own phrase for that.

### The application's words
- A word such as "not" counts in a phrase whatever its capitals, its apostrophe and the punctuation around it, so "is a no-show" gets "is present". It doesn't count in a subject, a unit or a value.
- A character that doesn't show can't hide a joiner, and nor do full-width letters.
- A phrase reads as a condition on another field if, alone or after its own subject, it begins with that field's subject, followed by "is" or the first word of one of that field's phrases. So email can't have the check "domain is <value>" if there's an "email domain". A subject's punctuation counts, so "tax" and "tax %" can share a table, and the phrases for bounds don't count on a text or a choice. In a label, punctuation is ignored and those phrases do count, so "tax: is due" keeps its quote marks beside a field "tax".
- Such a phrase is reported after any other fault in the table. A subject can begin like such a condition by itself, as "email domain" does if email has the check "domain ends with <value>". The refusal then names that check, since rewording it helps. For "email is valid" beside "email", it names the subject.
