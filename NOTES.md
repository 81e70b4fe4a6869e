# Notes

## Open questions about the spec
- **What does "not" do to a missing value?** The spec doesn't say, and applications differ. In most code, "not (age is at least 18)" accepts a missing age, and in SQL it doesn't. A wrong guess would misdescribe a rule, so the caller has to name its logic, and there's no default.
- **When is a sentence unambiguous?** We take the cautious view that README.md gives, so a few conditions that a careful reader could follow as a sentence become outlines. Length alone never makes an outline.
- **Is a bare "between 18 and 65" allowed?** It's the spec's example, but it doesn't say whether the bounds are included, which the spec also asks for. We write "between 18 and 65 inclusive".

## Rules that must always hold
1. What I read accepts exactly the cases that my rule accepts.
2. If my rule lets a missing value through, the text says so, and if it doesn't, the text never suggests that it does.
3. I never have to guess how "and" and "or" are grouped, whatever the values and the phrases contain.
4. I can always tell whether a bound itself is included.
5. A rule that the phrase table can't describe is refused, and never described in part.

## Other rules that a user would notice
- "Either A or B" also accepts a case where both are true.
- A marked group says "is" once, as in "is either missing or 5", unless two of its parts would then begin with a value. So it's "either is 2027-03-01 or is 2027-06-01 at the earliest". The digits in a phrase such as "is 3 digits long" count as a value.
- A group's fields come in order of first mention, and then its subgroups. For one field, "missing" or "present" comes first, then single values in ascending order, then ranges, then the application's checks. A sentence moves a marked group to the end.
- Choices are listed in the order of their codes, and not their labels.
- A part that can't affect the answer because it's always true or always false is left out. If the whole is, the text is "Every case matches" or "No case matches". An empty `all_of` is true, and an empty `any_of` is false.
- Comparisons merge within a group. A condition that several subgroups share isn't factored out of them.
- Numbers and dates aren't assumed to be whole steps apart, so "more than 17" never becomes "at least 18". A choice's list isn't assumed to be complete, so "not A" never becomes "B".
- The application's checks are never merged with bounds or with each other, except that a repeated one is stated once.
- A missing value isn't in an empty list, even in SQL, so `none_of([])` accepts it.
- `simplify` has no phrase table, so it refuses nothing. It orders texts by their bytes, and numbers before dates before texts.
- Numbers are never rounded, and have no separators for thousands. Dates are written as 2027-03-01. A check's numeric operand has no unit.
- Inside a quoted text, double quote marks and their lookalikes, backslashes, line breaks, invisible characters and unusual spaces are escaped. Some scripts and emoji need zero-width joiners, non-joiners, variation selectors and the wide space, so those are left alone after anything but ASCII or a Latin, Greek or Cyrillic letter. In a label, only the quote marks and backslashes are escaped.
- Words in the phrase table read alike if they differ only in case, spacing or characters that don't show, such as a soft hyphen. Such a character doesn't hide a joiner either, and nor do full-width letters.
- The first letter is capitalized if it's a Latin one, unless the first word has capitals of its own, as "iPhone" does. So "β level" stays as it is, but "mg per dose" becomes "Mg per dose".
