# Notes

## Open questions
- **What may be assumed about time that nobody watched?** Taken literally, any pause between two
  samples could hide a process or a pair of clock steps, and no line would ever get an identity. So
  the program takes two things on trust. The kernel gives out process numbers in a cycle, which lets
  its counter show that a number was not given out between two samples. And between two readings of
  the wall clock, the clock had one of the two settings that were read.
- **Which logs?** The spec names no format. The program looks for the common ways to write a time
  and a process number, and says so when a line has a number but no time that it can read.

## Rules that must always hold
1. I'm never given one name for a number if another process could have had it then, whether or not
   that process was recorded.
2. When exactly one recorded lifetime fits, and nothing could hide another, I'm given its name.
3. When several recorded lifetimes fit, through a coarse timestamp or a step in the clock, I'm shown
   all of them.
4. Processes from different boots are never taken for the same one.
5. My log comes back byte for byte, and in order.
6. A crash, a power cut or a damaged history can cost me answers, but doesn't give me wrong ones.
