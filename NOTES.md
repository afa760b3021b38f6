# Notes

## Open questions
- **Does everyone pay the same per person?** Taken as yes. A party with a high limit never pays extra to carry one with a low limit.
- **Is the captain's minimum also the trip's price?** Taken as yes. More passengers lower the fares, and don't raise his takings.

## What must always hold
1. My party travels together on one boat, or not at all.
2. My boat never carries more people than its limit.
3. The fares add up to exactly the trip's price.
4. We're never asked for more than our limit, nor for a day or a landing place that we didn't choose.
5. The fare that we confirmed never goes up unless we agree again, whoever withdraws.
6. My boat is never promised to two groups on one day.
7. Only our own host answers for us, and nobody else is shown our limit.
