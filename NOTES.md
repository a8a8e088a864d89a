# Notes

## Open questions about the spec
- **Does the command only preview?** The spec says that it "previews", and also that it retains summaries of removals. So `plan` previews, and `apply` does what the plan says.
- **What does a dump look like?** The spec gives no format. Here any file is a dump if its calls are listed beside it, in a file with `.stack` added to its name.
- **What if the dumps that must stay exceed the budget?** The plan says so, and `apply` still removes every other dump, since that comes closest to the budget. It could refuse instead.
- **What does the budget count?** Kept dumps and their stack files. The summaries and unrelated files aren't counted.

## Rules that must always hold
1. Every failure keeps its earliest dump.
2. A dump that an open incident cites is never removed.
3. What's kept fits the budget. If the dumps that must stay exceed it, the plan says so and keeps no others.
4. Every crash seen is either a kept dump or one removal summary, even if a run is cut off.
5. A noisy failure can't crowd out a rare one.
6. A preview changes nothing.
