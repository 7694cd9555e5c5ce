# Notes

## Open questions about the spec
- **How is an offer named?** The spec doesn't say. The book numbers its offers 1, 2, 3 and so on as they arrive, and "earlier" means the lower number. It keeps no label, such as a ship's name.
- **Can a charge or a price be negative?** Taken as no. Either may be zero.
- **Is zero tons a cargo size?** Taken as yes, so the stretches start at 0.
- **Is a single tonnage a stretch?** Taken as yes. Where several offers cost the same at one point, the earliest may win there and nowhere else, and leaving it out would make the list disagree with a query.

## Rules that must always hold
1. The winner for my cargo is the one I'd find by comparing every live offer, and a tie goes to the earlier offer.
2. Crossover points are exact. The stretches cover every tonnage once, and each names the offer that wins all through it.
3. An offer that wins nowhere is still kept, and takes over when its betters are withdrawn. A withdrawn offer never wins.
4. A change that was confirmed survives a crash or a power cut. One that was interrupted is made whole or not at all.
5. Commands that run at the same time act as if they had taken turns.
6. A damaged page is reported, and never used for an answer.
