# Notes

## Rules that must always hold
Each holds within the limits that README.md gives.

1. My call has exactly one outcome, and everyone who looks at it sees the same one.
2. My call's script runs at most once, and never if the call was refused.
3. A call that my script makes never has a later deadline than mine. With `--spare` it ends at least
   that long before mine, or at once if it's already later than that.
4. A call is refused when every worker able to serve it is waiting among its own ancestors, in all
   of its places. It's never refused while some worker could still get to it and start it in time,
   unless it completed a deadlock, and then no more than 250ms after that's over.
5. The answer that I get is the whole answer to my call, and never a late one to another.
6. Once I give up, die or run out of time, all the work that was being done for me is stopped.
7. I never wait past my deadline, whoever has died or frozen, and with up to 20,000 calls below
   mine, my caller has ended within 250ms of its outcome. If my script answers or fails in time,
   that's the outcome, whatever it left running and whatever other calls are queued or finished,
   unless its worker is frozen or held up, or its keeper is killed.
8. However much a script prints as errors, its call stores and passes on no more than 1 MiB of them.
9. My script never starts with less time than its worker needs: its `FCALL_REMAINING_MS` is at least
   that.
10. My worker never has more scripts running than its `--jobs`. Stopping one of them never stops an
    unrelated call, and never delays one unless a debugger is in the way.
11. My call uses up its input file once it has begun to print its answer, and never otherwise.

## Other rules

### Requests and answers
- A service's name is 1 to 128 ASCII letters, digits, dots, hyphens or underscores.
- A request is empty if standard input is a terminal. A call in a script reads what's left of the
  script's own input, unless it's given another.
- Reading the input counts as queued, and against the deadline. A signal during it ends the caller
  as it would any program, with no message.
- An input file's position moves just before the answer is printed, so calls that share a file at
  the same time each send all that's left of it.
- A signal that comes after the call has its outcome doesn't change that outcome, but the exit code
  isn't 0, and Ctrl-C still ends the caller. None, part or all of the answer has been printed then.
- A failed script's output is dropped. Its standard error is passed on when the call ends.
- Errors past 1 MiB are dropped without holding the script up, and the caller adds the line
  `fcall: SERVICE: standard error was cut after 1 MiB`. The cut counts bytes, so it may split a
  character. What the script's own calls pass on, including such a line, counts as its errors.
- A report has the tree's calls in the same order, each with its `depth` and its `limit_ms`. That's
  the time from when it was made to its deadline, or 0 if it had none left.
- If the answer can't be printed, as after `| head`, there's no tree, and no report is saved. A
  report that can't be saved is only found out after the call. Both exit with 8.
- A call whose parent is already over fails at once, with a `limit_ms` of 0. A script's call to
  another `--folder` is a wrong command line, and one that changes `FCALL_FOLDER` to another folder
  finds no parent there, so it fails too. With `FCALL_CALL` unset, a call starts a new chain, with
  no ancestry.
- Deadlines use the time since boot. Calls don't survive a restart, and none is run after one.

### Needs and `--spare`
- Both are written as `--timeout` is, and have to be more than 0s. A worker may repeat an offer with
  the same need, however that's written, but not with another.
- A need is compared with the whole milliseconds that are left when the worker takes the call, so
  `1.5ms` works as `2ms`. `FCALL_REMAINING_MS` is as of then, or with no need, as of the script's
  start. The script may use all of its call's time.
- A call that one worker passes over keeps its turn for one that needs less.
- A call is `too_late` if living workers with a place outside its ancestors offer its service, but
  each, busy or idle, needs too much. Needs don't change when it's `no_worker` or `cycle`.
- If that's so from the start, it's refused at once, and reads none of its input. Otherwise it's
  within about 50ms of running too short, without waiting for the rest. Only its own caller refuses
  it, so if that's frozen or held up until the deadline, the call has timed out.
- If `--spare` leaves a call no time, it's `too_late` at once, whoever offers the service. The time
  that's spared includes the moment that the caller takes to exit. In an outermost call `--spare`
  does nothing.

### Refusals and deadlocks
- A call to a service that no living worker offers fails as soon as its input has been read, so to
  replace a worker, start the new one first.
- A worker's place counts as waiting for as long as any call below its own is open, even one that
  its script made in the background. A script holds one place, however many calls it has open.
- Calls are in a deadlock if each worker that could start one of them in time is waiting, in all of
  its places, on calls that are stuck in the same way. That's still one if a shorter deadline would
  have ended it.
- A call completes a deadlock if it's stuck among calls that were queued before it and aren't
  refused. If a script's first call completes one, so do its others to the same service. The order
  goes by the files' times, so if the system's date is set back, another script may lose its calls.
- A deadlock between chains takes about 250ms to notice. So does the loss of a queued call's parent
  or of the last worker that could start it, and that of the caller of a script's call which no
  worker has claimed. If the script ends sooner, the tree says that such a call ended with its
  parent, unless the answer is read slowly. While a script's worker is frozen, its queued calls can
  take 1s to notice.

### Scripts and their leftovers
- A script that's seen to end after its deadline has timed out, even if it exited with 0.
- If a leftover holds the answer open until the deadline, the caller says `timed out: the script
  exited, but a process that it left still holds its output`. That's only if the worker saw it,
  which takes up to about 25ms, and it isn't taken back if the worker or the keeper then freezes.
- A caller waits for the leftovers and their errors during their 250ms, but never past its deadline.
  So a call that's left in the background is canceled, unless it prints to the answer. If the call
  ends in those 250ms, by its deadline, a signal or the loss of a process, it has the script's
  outcome, and they keep the rest of that time. If its worker freezes in them, the caller gets that
  outcome at its deadline.
- What a script prints after its call has ended is dropped. If its worker has been killed, printing
  gets it SIGPIPE. If that's frozen, the script is stopped about 250ms later than usual, and a full
  pipe holds it up until it's killed.
- A script isn't the leader of its process group, which it shares with its keeper. If the keeper is
  killed before it has said how the script ended, the call has `crashed`. That's only known once all
  of the script's processes have gone, which can take 2.25s.

### Workers
- A worker with several jobs has one id in trees and reports, and if it's killed or frozen, that
  happens to all of its calls. `fcall workers` ends its line with, say, `(8 jobs)`, and shows each
  need in milliseconds, rounded up.
- A place takes no call until its last script and that one's leftovers have gone, so a call that's
  queued meanwhile can run out of time without having run.
- The scripts of calls that are taken together start in any order.
- The 200ms in which signals count as one go by when the worker reads them. So all that came while
  it was frozen count as one.
- A worker that has withdrawn its offer takes no more calls, even from its own scripts.
- A worker logs a line for each call. If someone removes its file from workers/, or it can't read
  the queue, it finishes the calls that it's running, and exits with 8.
- The last process to leave a chain removes it, or if it has over 100 calls, starts `fcall sweep` to
  do so. Workers sweep up after any that were killed. Sweeping only removes names that have the form
  of fcall's own ids.
