# Notes

## Rules that must always hold
Each holds within the limits that README.md gives.

1. My call has exactly one outcome, and everyone who looks at it sees the same one.
2. My call's script runs at most once, and never if the call was refused.
3. A call that my script makes never has a later deadline than mine. With `--spare` it ends at least
   that long before mine, or at once if it's already later than that.
4. A call is refused when every worker able to serve it is waiting among its own ancestors, in all
   of its places. It's never refused while some worker could still get to it and start it in time,
   unless it completed a deadlock, and then no more than 250ms after that's over.
5. The answer that I get is the whole answer to my call, and never a late one to another.
6. Once I give up, die or run out of time, all the work that was being done for me is stopped.
7. I never wait past my deadline, whoever has died or frozen, and with up to 20,000 calls below
   mine, my caller has ended within 250ms of its outcome. If my script answers or fails in time,
   that's the outcome, whatever it left running and whatever other calls are queued or finished,
   unless its worker is frozen or held up, or its keeper is killed.
8. However much a script prints as errors, its call stores and passes on no more than 1 MiB of them.
9. My script never starts with less time than its worker needs: its `FCALL_REMAINING_MS` is at least
   that.
10. My worker never has more scripts running than its `--jobs`. Stopping one of them never stops an
    unrelated call, and never delays one unless a debugger is in the way.
11. My call uses up its input file once it has begun to print its answer, and never otherwise.

## Other rules
- Calls are in a deadlock if each worker that could start one of them in time is waiting, in all of
  its places, on calls that are stuck in the same way. That's still one if a shorter deadline would
  have ended it.
- A call completes a deadlock if it's stuck among calls that were queued before it and aren't
  refused. That goes by when they were queued, and not when they were made. If a script's first call
  completes one, so do its others to the same service.
- A need is met if that much time is left when the worker takes the call.
- A need is compared with the whole milliseconds that are left, so `1.5ms` works as `2ms`. A worker
  may repeat an offer with the same need, however that's written.
- Only its own caller refuses a call as `too_late`. If that's frozen or held up until the
  deadline, the call has timed out.
- A worker's place counts as waiting for as long as any call below its own is open, even one that
  its script made in the background. A script holds one place, however many calls it has open. A
  worker only counts as waiting once all of its places are.
- A call to a service that no living worker offers fails as soon as its input has been read, so to
  replace a worker, start the new one first.
- A service's name is 1 to 128 ASCII letters, digits, dots, hyphens or underscores.
- A request is empty if standard input is a terminal. Otherwise all of it is read before the call is
  queued, and that time counts as queued, and against the deadline. A signal during that read ends
  the caller as it would any program, with no message. A call that's `too_late` is refused without
  waiting for the rest, and reads none of it if that's so from the start.
- A signal that comes after the call has its outcome doesn't change that outcome, but the exit code
  isn't 0, and Ctrl-C still ends the caller. None, part or all of the answer has been printed then.
- A call in a script reads what's left of the script's own input, unless it's given another.
- A failed script's output is dropped. Its standard error is passed on when the call ends.
- The cut at 1 MiB counts bytes, so it may split a character. A line about a cut that one of the
  script's own calls prints is part of the script's errors, and may itself be dropped.
- What a script prints after its call has ended is dropped. If its worker has been killed, printing
  gets it SIGPIPE, and if that's frozen, a full pipe holds it up until it's killed.
- A script that's seen to end after its deadline has timed out, even if it exited with 0.
- A timeout is only put down to a leftover if the worker saw it holding the output, which takes up
  to about 25ms. That isn't taken back if the worker or the keeper then freezes.
- Once a script has failed or its answer is whole, the processes that it left behind get 250ms to
  finish, and are then stopped as the script would be. So a call that's left in the background is
  canceled, unless it prints to the answer. If the call ends in those 250ms, by its deadline, a
  signal or the loss of a process, it has the script's outcome, and they keep the rest of that time.
  If its worker freezes in them, the caller gets that outcome at its deadline.
- A place takes no call until its last script and that one's leftovers have gone, so a call that's
  queued meanwhile can run out of time without having run.
- Calls are taken oldest first, but the scripts of those that are taken together start in any order.
- The 200ms in which signals count as one go by when the worker reads them. So all that came while
  it was frozen count as one.
- A worker that has withdrawn its offer takes no more calls, even from its own scripts.
- A script isn't the leader of its process group, which it shares with its keeper. If the keeper is
  killed before it has said how the script ended, the call has `crashed`. That's only known once all
  of the script's processes have gone, which can take 2.25s, and with less left the call times out.
- A call whose parent is already over fails at once, with a `limit_ms` of 0. A script's call to
  another `--folder` is a wrong command line, and one that changes `FCALL_FOLDER` to another folder
  finds no parent there, so it fails too. With `FCALL_CALL` unset, a call starts a new chain, with
  no ancestry.
- If the answer can't be printed, as after `| head`, there's no tree, and no report is saved. A
  report that can't be saved is only found out after the call. Both exit with 8.
- A deadlock between chains takes about 250ms to notice. So does the loss of a queued call's last
  worker or its parent, and that of the caller of a script's call which no worker has claimed. If
  the script ends sooner, the tree says that such a call ended with its parent, unless the answer is
  read slowly. While a script's worker is frozen, its queued calls can take 1s to notice.
- A worker logs a line for each call. If someone removes its file from workers/, or it can't read
  the queue, it finishes the calls that it's running, and exits with 8.
- Calls don't survive a restart of the machine, and none is run after one.
- Sweeping only removes names that have the form of fcall's own ids.
