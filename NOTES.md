# Notes

## Open questions about the spec
- **What is "the lab's limit"?** The spec gives no number or measure. Here it's the most that any one
  error rate of any bit may differ between two calibrations. It's 0.02 until the manager sets it, and
  a new limit applies to old batches too. It makes no allowance for counting noise, so small
  calibrations can disagree by chance.
- **What about a batch that has no calibration before it, or none after it yet?** It can't be
  checked, so it's left out of corrected totals until one arrives.
- **What about a bit that's hardly better than a coin toss?** Undoing its errors would divide by
  almost nothing, and drown every other batch in noise. So a batch is also left out if, in either
  calibration, a bit's two error rates add up to more than 0.9.
- **Is a calibration that's taken at the same moment as a batch before it or after it?** Before.
- **Can a mistaken batch or calibration be withdrawn?** No, since raw counts are never altered.

## Rules that must always hold
1. Counts that were accepted are never changed or lost.
2. Raw counts add up to the repetitions submitted, and a batch that's sent twice counts once.
3. A batch is left out of corrected totals if the calibrations before and after it disagree beyond
   the lab's limit.
4. Corrected probabilities are never negative, and they add up to 1.
5. A result never looks more certain than its batches and calibrations allow.
6. Only a detector's own instrument can post its counts, and only the manager can change the limit.
