# Notes

## Open questions
SPEC.md is a brief, so these were decided without the owner.
- **What if a rule asks for less than the lightest bar?** After a long break from an empty bar, no
  lower load exists. The rules win: the lifter gets a substitute, or the exercise is left out. They
  bring it back by logging a set of their own, which later loads then follow.
- **How long does a failed set hold the load down?** For the next set of that exercise, whenever and
  wherever that is, and for the rest of the session. After that the load may climb again.
- **What is the coach's "stated amount"?** A percentage of the last load lifted, after a number of
  days that the coach also states. The days are counted for each exercise.
- **Who is a coach or a keeper?** Whoever writes the program or lists the gym, so lifters can list
  their home gyms. They share it by giving out its id, which can't be taken back.
- **May a coach see a lifter's progress?** No. Only the lifter does.
- **Who says that the weather is rough?** The lifter does.
- **Are pounds needed?** Weights are in kilograms, to two places, so a 45 lb plate is 20.41.

## What must always hold
1. I can build every load I'm given from a bar and plates that are in this gym, the same on each side.
2. After I fail a set, I'm not given a heavier one of that exercise.
3. After a long break, I restart lower by the amount that my coach stated.
4. I'm never given a bigger jump in load than my coach allows.
5. In rough weather, I'm only given exercises that my coach marked as safe for it.
6. A set that I report is recorded once, and isn't lost.
7. Nobody else sees or changes my training, or changes my gyms and programs.
