# Notes

## Open questions about the spec
- **What does "not" do to a missing value?** The spec doesn't say, and applications differ. In most code, "not (age is at least 18)" accepts a missing age, and in SQL it doesn't. A wrong guess would misdescribe a rule, so the caller has to name its logic, and there's no default.

## Rules that must always hold
1. What I read accepts exactly the cases that my rule accepts.
2. If my rule lets a missing value through, the text says so, and if it doesn't, the text never suggests that it does.
3. I never have to guess how "and" and "or" are grouped, whatever the values and the phrases contain.
4. I can always tell whether a bound itself is included.
5. A rule that the phrase table can't describe is refused, and never described in part.
