# Notes

## Open questions about the spec
- **How does water divide at a fork?** The spec doesn't say. Here each branch takes a fixed share,
  as at a proportional weir, so water that one branch leaves unused doesn't go to another.
- **What does it mean to short a turn?** Here, that its gate was still held, or that its stretch
  couldn't feed the open gates and keep its minimum, during the time that it had booked.
- **What if a late closing costs more than the farmer has left?** Here the balance goes below
  zero. The debt stays in that season's report, and isn't carried to the next season.

## Rules that must always hold
1. No booking takes a flow downstream of its gate below the minimum, at any moment. A refusal says
   where and when.
2. A trade never creates water.
3. My minutes move only if I offered them and the other farmer accepted, and only once.
4. I can't book or give away minutes that I don't have.
5. I pay for the time that my gate was really open, and for nobody else's.
6. If someone's late closing shorts my turn, my turn is flagged.
7. Only the manager changes the canal, the supply and the allotments, and no farmer records a
   gate's times.
