# Notes

## Open questions
SPEC.md is a brief, so these were decided without the owner. Each changes what is owed.
- Does passing time split two free periods in a row? Here it does, so each has to reach the minimum length by itself.
- Is an interrupted lunch paid in full? Here only the minutes by which its longest unbroken part falls short are paid.
- Does a duty or a trip end a teaching run? Here any long enough gap in teaching does.
- Can one cover be paid both as lost planning (or lunch) and as an overlong run? Here it can, since SPEC.md only rules out paying a daily and a weekly claim for the same minute.
- Whose school days count toward a filing deadline? Here, any day on which some building is open, which gives the earlier date.

## Rules that must always hold
1. Passing time, travel, lunch and work never count as my planning time.
2. A scrap below the minimum length never counts as planning, and every free stretch that is long enough does.
3. The same lost minute is never paid under both a daily and a weekly claim, and no lost minute goes unpaid.
4. A short week reduces my weekly minimum only as the contract says.
5. A cut lunch or an overlong teaching run is always found.
6. I am paid the contract's rate for each minute, to the nearest cent.
7. The last day to file is a school day, and is never later than the contract allows.
