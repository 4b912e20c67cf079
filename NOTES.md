# Notes

## Open questions
- **What does "left together" cover?** We judge only the rim that the spoon has just left. Passengers
  in the spoon, or on the rim where it rests, come to no harm.
- **What if everyone says yes to a load that breaks a condition?** It still doesn't sail. It spills,
  which costs two turns where a no costs one, so that the answers matter.
- **How anonymous is an answer?** Players hear only whether anybody said no, and not how many did.
  With two players the captain can still tell who that was.
- **What is an "otherwise legal crossing"?** We take the strong reading: a whole crossing, within the
  turn limit, that breaks this condition and no other. Every condition rules one out.

## Rules that must always hold
1. Every puzzle can be solved within its turn limit.
2. Each player holds a condition that rules out some otherwise legal crossing.
3. A load that breaks a condition never sails.
4. The reported shortest crossing really is the shortest.
5. A load sails if it breaks no condition and everybody said yes, and never if somebody said no.
6. Nobody is told who said no, or which conditions another player holds.
7. A player who leaves doesn't hold up the others.
