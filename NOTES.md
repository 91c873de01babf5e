# Notes

## Open questions
SPEC.md is a short brief. These are the guesses that most change the answers.

- **Can a sorter get at any waiting bin?** If so, the wall would hardly ever jam. Here the bins wait in single file, and the planner says how many are within reach. A reach of 1 is a strict conveyor.
- **What makes an item "officially short"?** Here a picker finds its shelf empty, and a delay that the planner sets then passes. Shelves aren't restocked, and an item that's only late is never short.
- **What is a release policy?** Here it's a batch size, a longest wait for a full batch, a least time between batches, and an optional limit on open orders.
- **Is a jammed wall a gridlock while pickers are still walking?** Here it isn't, since a worker can still make progress. The report gives both times: when the wall stopped, and when everything had.

## Rules that must always hold
1. A cubby holds items for only one order.
2. An order is packed only when every item is present or officially short.
3. Gridlock is declared only when no worker or bin can make progress without intervention.
4. No order is forgotten: a run finishes every order, or else declares gridlock.
5. A gridlock names the orders and bins that really are waiting on one another.
6. No item is lost or invented, and none is called short while its shelf has stock.
7. The same scenario always gives the same report.
