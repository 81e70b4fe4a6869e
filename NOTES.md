# Notes

## Open questions about the spec
- **What does "not" do to a missing value?** The spec doesn't say, and applications differ. In most code, "not (age is at least 18)" accepts a missing age, and in SQL it doesn't. A wrong guess would misdescribe a rule, so the caller has to name its logic, and there's no default.
- **When is a sentence unambiguous?** We take the cautious view that README.md gives, so a few conditions that a careful reader could follow as a sentence become outlines. Length alone never makes an outline.
- **Is a bare "between 18 and 65" allowed?** It's the spec's example, but it doesn't say whether the bounds are included, which the spec also asks for. We write "between 18 and 65 inclusive".
- **Should texts that only look alike be told apart?** "admin" with a Cyrillic а, or "José" with its accent typed separately, is shown like the usual spelling but doesn't equal it. Two apostrophes can look like a quote mark, too. That falls short of rules 1 and 3. Escaping these would garble honest text, so we don't.
- **Who should find the joiners in an application's words?** We know only those that README.md lists. "Is given as well as checked" and "is blank/unknown" get into a sentence, which falls short of rule 3. No list could be complete, so the alternative is to let a table mark a phrase as loose.
- **Should a very deep tree be refused?** We set no limit, so one can take minutes or panic, as README.md says under "Size". The alternative is a depth limit that the caller can change, and a new kind of `ConditionError`.
- **Should every rule that matches nothing say so?** "Is lucky and is not lucky" is stated as it stands, which is accurate but easy to miss. Finding every such rule could take exponential time, though a check beside its own opposite would be cheap to find.
- **May two labels differ only in case?** We refuse them as likely mistakes, which also refuses "Mb" beside "MB".

## Rules that must always hold
1. What I read accepts exactly the cases that my rule accepts.
2. If my rule lets a missing value through, the text says so, and if it doesn't, the text never suggests that it does.
3. I never have to guess how "and" and "or" are grouped, whatever the values and the phrases contain.
4. I can always tell whether a bound itself is included.
5. A rule that the phrase table can't describe is refused, and never described in part.

## Other rules that a user would notice
- "Either A or B" also accepts a case where both are true.
- A marked group says "is" once, as in "is either missing or 5", unless two of its parts would then begin with a value. So it's "either is 2027-03-01 or is 2027-06-01 at the earliest". The digits in a phrase such as "is 3 digits long" count as a value.
- A group's fields come in order of first mention, and then its subgroups. For one field, "missing" or "present" comes first, then single values in ascending order, then ranges, then the application's checks. A sentence moves a marked group to the end.
- Choices are listed in the order of their codes, and not their labels.
- A part is left out if merging shows that it's always true or always false, and it can't affect the answer. If the whole is, the text is "Every case matches" or "No case matches". An empty `all_of` is true, and an empty `any_of` is false.
- Comparisons merge within a group. A condition that several subgroups share isn't factored out of them, and a subgroup about several fields isn't compared with what's outside it.
- Numbers and dates aren't assumed to be whole steps apart, so "more than 17" never becomes "at least 18". A choice's list isn't assumed to be complete, so "not A" never becomes "B".
- The application's checks are never merged with bounds or with each other, except that a repeated one is stated once.
- A missing value isn't in an empty list, even in SQL, so `none_of([])` accepts it.
- `simplify` has no phrase table, so it refuses nothing. It orders texts by their bytes, and numbers before dates before texts.
- Numbers are never rounded, and have no separators for thousands. Dates are written as 2027-03-01. A check's numeric operand has no unit. A minus sign goes before the unit, as in "-$9.50", even if that's a word, as in "-level 1".
- Inside a quoted text, double quote marks and their lookalikes, backslashes, line breaks, invisible characters and unusual spaces are escaped. Some scripts and emoji need zero-width joiners, non-joiners, variation selectors and the wide space, so those are left alone after anything but ASCII or a Latin, Greek or Cyrillic letter. In a label, only the quote marks and backslashes are escaped.
- Words in the phrase table read alike if they differ only in case, in how much space is between them, or in characters that don't show, such as a soft hyphen. Such a character doesn't hide a joiner either, and nor do full-width letters.
- The first letter is capitalized if it's a Latin one, unless the first word has capitals of its own, as "iPhone" does. So "β level" stays as it is, but "mg per dose" becomes "Mg per dose".
- A sentence that ends with an abbreviation, such as "lbs.", gets no second full stop.
