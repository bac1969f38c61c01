# Notes

## Open questions about the spec
- **Which sport?** The spec says "court" and "rally". The program assumes a regulation tennis court
  with 50 mm centre lines.
- **How much of the ball touches the ground?** The program takes a disc as wide as the ball
  (33.5 mm in radius), centred where the ball first touches down. A real mark is narrower, so this
  favours "in". A real ball also skids forward, which isn't counted: a ball that lands outside and
  skids onto the line is out.
- **What is the sync tolerance?** The spec gives no figure. It's an option, and 5 ms by default, so
  that any two free-running cameras at 100 frames a second or more can be paired.
- **How sure is the ellipse?** The spec gives no figure. It's drawn to hold the true bounce 99 times
  in 100.
- **Which bounce of a rally is disputed?** The program can't know, so it calls every bounce that it
  finds, each with its time.

## Rules that must always hold
1. A ball that touches the line with any part of itself is never called out.
2. A ball is called in or out only when the whole ellipse is on that side. Any other call is
   flagged as too close, and its ellipse is given.
3. Two frames whose timestamps differ by more than the sync tolerance are never triangulated
   together.
4. The ellipse is honest: it holds the true bounce as often as it says, counting the error in the
   calibration as well as in the pixels.
5. There's no call without a bounce. A volley, or frames that don't show the ball landing, get none.
