# Notes

## Open questions
- **Should a shrinking tree stop a survey from being published?** The brief only says to flag it, and a tree can really lose its top. So it doesn't: the chief forester is warned, and the loss lowers growth unless the crew corrects the old figure.
- **What does a plot's first survey count as?** The brief has five causes and none is "new land", so its trees count as new trees, and the owner is told so.
- **Who sees a plot's past when it changes hands?** The new owner sees all of its published surveys, and the former owner sees none.
- **Can a forester own a plot?** A plot can only be given to an owner's account. If that account is later made crew or chief, it sees what any forester does.

## Rules that must always hold
Who may see and do what:
- An **owner** sees only the published surveys of their own plots, and changes nothing. They can't tell that a survey is under way.
- The **survey crew** sees every plot and survey. They start surveys, record trees, correct the previous survey, and hand their work in.
- A **chief forester** can do all that the crew can. Only they add and change plots, send a survey back, discard it, publish it, and give out roles.
- A visitor who hasn't signed in sees nothing.

The book:
- The old total plus the listed changes equals the new total, exactly.
- The old total is the one that the previous survey published.
- A corrected mistake never counts as growth, and a tree that was overlooked never counts as a new one.
- A survey can't be published while a tree that stood in the previous one is unaccounted for.
- A published survey is never changed or removed. Its mistakes are corrected in the next one, with a reason.
- A plot has one survey under way at a time, and its surveys are in the order of their dates.
- Nobody overwrites a colleague's entry, or publishes figures, that they haven't seen.
