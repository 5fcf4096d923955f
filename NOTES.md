# Notes

## Open questions about the spec
- **How long may an outage be before a period is lost?** The spec gives no allowance, so there's none: one hour leaves out its whole week and its whole month.
- **How do we know where the data ends?** The files can't say, so `--through` is required. A day that isn't over yet is refused, even for made-up data.
- **Whom does an outage hide?** The spec counts "those who could be fully observed", so an outage may name one sign-up source. Otherwise it hides everybody.
- **Which change is split into behavior and mix?** The one between a starting group and the group before it, at the same age.
- **Which time zone?** UTC. For another, give plain dates in that zone.

## Rules that must always hold
1. A week or month that isn't over, or in which tracking was down, never counts as a customer leaving.
2. Everybody who could be fully observed is counted.
3. Each customer belongs to exactly one starting group.
4. A customer counts at most once in a period, and duplicate activity records change nothing.
5. Each day is in exactly one week and one month, across New Year too.
6. Behavior and mix add up to the change that's shown, and a different mix of sources alone is never blamed on behavior.
