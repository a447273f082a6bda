# Notes

## Open questions for the owner
- **Who counts as one publisher?** Here it's one account, and anyone may sign up. So someone with
  many accounts has many quotas and many lots. Only the registry can tie an account to a person.
- **Evidence or preference, when both can't be honored?** Say that Ann may have one name, and wants
  `a` (weak evidence) more than `b` (strong), while Bo's middling `c` looks like both. Giving Ann `a`
  wrongs Bo, and giving Bo `c` wrongs Ann. Evidence wins here, so Ann gets `b`.
- **Which names look alike?** The spec gives three kinds of difference and no list. README.md has
  the list that was chosen. Names are ASCII, so lookalikes from other alphabets are refused outright.

## Rules that must always hold
1. No awarded name can be confused with another awarded name, or with an existing one.
2. No publisher gets more names in a round than its quota.
3. When I sent my claims makes no difference, as long as it was before the deadline.
4. If I lose, I'm told the true reason: an existing name, a stronger claim that really was awarded,
   or my own full quota. A rival who dropped out doesn't block me, and nor does a name that merely
   resembles the same third name as mine.
5. Nobody else sees my claims before the deadline, and nobody but me ever changes them.
6. Nobody can know or steer the lot before the round is closed, and a result never changes.
