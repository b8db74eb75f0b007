# Notes

## Open questions
- **Is a deadlock between separate chains refused too?** SPEC.md's rule only covers workers among a
  call's own ancestors, but its first line speaks of "workers all waiting on each other". Both are
  refused. Between chains, only the call that completed the deadlock is.
- **When is a worker "waiting"?** Nobody can see whether a script will wait for a call that it made
  in the background. A worker counts as waiting for as long as any call below its own is open.
- **Should a call wait for a worker to appear?** It doesn't. A service that no living worker offers
  fails at once, so to replace a worker, start the new one first.
- **Is the folder shared between machines?** It's taken to be on one machine. Deadlines use the
  time since boot, which no change of date can move, and which another machine can't read.

## Rules that must always hold
1. My call has exactly one outcome, and everyone who looks at it sees the same one.
2. My call's script runs at most once, and never if the call was refused.
3. A call that my script makes never has a later deadline than mine.
4. A call is refused when every worker able to serve it is waiting among its own ancestors, and
   never while some worker could still get to it.
5. The answer that I get is the whole answer to my call, and never a late one to another.
6. Once I give up, die or run out of time, all the work that was being done for me is stopped.
7. I never wait past my deadline, whoever has died or frozen.
