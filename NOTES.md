# Notes

## Open questions
- The spec says that a pool that's too small "loses nothing". An attempt that's rejected can't keep
  the fact that it was rejected, which is worth some bits. We take the spec to mean that a request
  that can't be attempted changes nothing, and that a rejected attempt keeps all of its remainder.
  The figures report what's left of the cost as lost.

## Rules that must always hold
1. With fair digits, each outcome has exactly the odds that I asked for.
2. Earlier results, rejections and requests for more digits tell me nothing about the next result.
3. No digit is skipped or used twice, and what a draw doesn't use is there for the next one, even if
   the attempt was rejected.
4. I'm asked for more only when the pool is too small. Being asked, or having my input refused,
   costs me nothing.
5. Replaying a transcript gives the same results, and one whose working is wrong is refused.
6. Every bit that I fed is accounted for, as delivered, lost or still in the pool.
