# fcall

fcall lets scripts on one Linux machine call one another, through files in a shared folder and with
no server. A *worker* offers a named service, and runs a script for each call to it. A *caller* gets
that script's answer or a specific failure, and a tree of where the time went.

A script can make calls of its own. They share its deadline, and are canceled when it is. A call
that would leave workers waiting on each other is refused, so that the others can go on.

## A first call

Build the program, and put it on your path:

    stet release -o out/fcall
    PATH="$PWD/out:$PATH"

This starts two workers. The script for `estimate` calls `price`, and adds the cost of labor.

```sh
export FCALL_FOLDER="$(mktemp -d)"
fcall serve --offer price sh -c 'grep -q bumper && echo 640' 2>> "$FCALL_FOLDER/log" &
price=$!
fcall serve --offer estimate sh -c 'cost=$(fcall call price) && echo $((cost + 300))' \
  2>> "$FCALL_FOLDER/log" &
estimate=$!
until [ "$(fcall workers | wc -l)" = 2 ]; do sleep 0.1; done

echo bumper | fcall call estimate --timeout 5s
kill $price $estimate
```

It prints the answer, and then a tree like this one on standard error:

    940
    call      start  total  queued  own  below  worker         outcome
    estimate    0ms    9ms     0ms  5ms    4ms  4121-b0e2de95  answered
      price     3ms    4ms     0ms  3ms    0ms  4120-4233c145  answered

A call's total is the time that it was `queued`, the time that its script ran on its `own`, and the
time that the script had calls open `below` it. For a longer example, run `demo/run`, in which an
insurer's four scripts handle a good claim, a lapsed policy, a cycle and a supplier that hangs.

## Making calls

`fcall call SERVICE` sends its standard input as the request, and prints the answer. The script's
standard error is passed on too. Every command takes `--folder DIR` in place of `FCALL_FOLDER`.

- `--timeout` sets the time limit, which is 60s by default. In a script, the default is all that the
  script has left, and a call never gets more.
- `--spare 300ms` ends a script's call that long before the script's own deadline, which leaves time
  for a fallback.
- `--tree on` or `off` chooses whether to print the tree. By default only an outermost call does.
- `--report FILE` saves the tree as a JSON list.

If the input is a file, as a script's own request is, only an answer uses it up. So both of these
calls get the request:

    fcall call estimate --spare 300ms || fcall call rough

| Exit code | Outcome in the report | Meaning |
|-|-|-|
| 0 | `answered` | The script exited with 0, and its answer was printed. |
| 1 | `failed`, `crashed` | The script exited with another code, or it or its keeper (see below) was killed. |
| 2 | | The command line is wrong. |
| 3 | `no_worker` | No living worker offers the service. |
| 4 | `cycle`, `deadlock` | Its workers are all waiting, for this very call or for each other. |
| 5 | `timed_out` | The deadline came first. |
| 6 | `canceled`, `parent_ended`, `caller_lost` | The caller got a signal or died, or a call above it is over. After Ctrl-C the code is 130. |
| 7 | `worker_lost`, `worker_failed` | The worker died, or couldn't start the script or save its output. |
| 8 | | fcall couldn't use the folder, or its own input or output. |
| 9 | `too_late` | Too little time is left to start the script. |

After 3, 4 or 9 the call was *refused*. Its script never ran, so it's safe to call again. After 1 or
5 to 8 the script may have done some or all of its work. fcall never retries a call.

## Serving calls

`fcall serve --offer SERVICE PROGRAM [ARGUMENT...]` is one worker. It takes the oldest call first,
and runs the program with the request on standard input. If that exits with 0, its output is the
answer. `fcall workers` lists the living workers.

- Repeat `--offer` to serve several services.
- `--offer estimate=300ms` gives the time that a service *needs*. The worker only takes a call that
  has that much left. If every worker that could take a call needs too much, it's `too_late`.
- `--jobs 8` gives the worker eight *places*, each of which runs one call at a time. It has one by
  default, and may have 64. Calls are refused just as they would be by that many workers.

At SIGTERM, SIGINT or SIGHUP, a worker withdraws its offer and finishes the calls that it's running.
At another signal over 200ms later, it gives them up.

A script gets `FCALL_SERVICE`, `FCALL_REMAINING_MS`, and in `FCALL_ANCESTRY` the services above it,
outermost first. `FCALL_FOLDER` and `FCALL_CALL` make its own calls into children of its call.

If a call ends before its script does, the script gets SIGTERM, and 2s later it's killed with all
that it started. It runs under a small process, its *keeper*, which sees to that even if the worker
is frozen. The processes that a finished script leaves behind, its *leftovers*, get 250ms and are
then stopped in the same way. As with a shell's `$(...)`, an answer only ends when every process has
closed it, so redirect the output of any that shouldn't be waited for.

## Limits

**The folder** belongs to one user on one machine, and its files get their modes from the umask.
Anyone who can write to it can read, serve or spoil any call.

**Making calls**
- A pipe, a socket or a device can't be put back, so save such input in a file if a fallback needs
  it. Some shells use a pipe for `<<` and `<<<`. A file that the caller can't open again through
  /proc, as when another user opened it, is read as a pipe would be.
- A call reads all of its input before it's queued, so a mistyped service with slow input can time
  out.
- Only the first 1 MiB of a call's standard error is kept. An answer has no limit but the disk.
- A slow reader of the answer or the errors holds the caller up, even past its deadline. A slow
  reader of the answer also changes the tree's entry for a call that was left in the background.
- A script's `own` time includes the wait for its leftovers.
- A canceled script can only make a call with `FCALL_CALL` unset.

**Workers**
- A burst of calls mostly fails on a worker whose scripts call its own services: 43 of 50 did, with
  `--jobs 8`. A worker for each service avoids that.
- `--jobs 64` needs 1,024 open files.
- A worker whose log nobody reads stops taking calls.
- A script gets neither its worker's extra descriptors nor its `STET_` variables.

**Frozen and killed processes**
- A script that finishes while its worker is frozen times out. Its `trap` may be skipped if its
  worker gets SIGKILL, and its call may time out if its keeper is killed.
- If a worker freezes during a script's 2s, the kill can take a minute. If the worker and the keeper
  are both frozen, the script runs until either is continued.
- The keeper's parent, `stet-exec`, tracks the script's processes. If that gets SIGKILL, or is
  frozen and the worker can't continue it, the call still ends by its deadline, but they aren't
  stopped. A debugger on it can also hold up the worker's other calls for 2s.
- A worker that's frozen in the instant of refusing a call for a deadlock still does so when it's
  continued, and no other can take that call meanwhile.

**Scale,** as measured on four cores
- With up to 20,000 calls below it, a caller ends within 250ms of its outcome. Each further 20,000
  add about 100ms and 25 MB, or 15ms with no tree or report. Calls that are still open add about
  40ms for each 100, so over about 500 make it late. If it has been frozen, it takes about 50ms to
  catch up on each 1,000. All of those can go past the deadline.
- Each call keeps about 24 KB of the disk until its outermost call has ended. Removing 20,000 takes
  about 3s, in the background.
- A deadlock of 64 scripts and 1,280 queued calls is broken within about 2s. None is broken while
  the machine is too slow to check one call of each script in 200ms. That usually takes about
  10ms for 64 scripts.
- Those queued calls take about half a core, and outermost ones twice as much. A running script
  takes about a fiftieth of one. If the folder can't have named pipes, a few hundred queued calls
  slow the whole machine.

## What's proved

Each proof is about what one process, or one of a worker's places, does with what it read from the
folder and the clock. None says that what it read is still so when it acts.

- **A process goes by the outcome that's in the call's file,** and not the one that it proposed.
  fcall never renames or saves over a file, apart from a report, and only removes the folder of a
  chain of calls after getting an exclusive lock on it.
- **A worker starts a script at most once** for a call that it has won, on that call's input, and
  after seeing that the call is still open. Whatever fails, it then runs the code that stops the
  script.
- **A script's outcome is set aside before its leftovers are waited for,** and a process that then
  finds it there ends the call with that outcome.
- **No call has longer than its `--timeout`.** A script's call carries its parent's ancestry, and
  has a deadline no later than any ancestor's, or than its parent's less any `--spare`. A caller
  that's waiting for its outcome never asks to sleep past the deadline.
- **A check on a call lets it go on** exactly if it has no outcome, has time left, and hasn't lost
  its caller, worker or parent.
- **A worker with a need** only takes a call that had that much left when it last read the clock.
- **A call is only refused for a reason.** Either `--spare` left it no time, or two looks at the
  workers agreed that none outside its ancestors could start it in time, or it was seen in a
  deadlock under 200ms before the last look at the clock. A caller looks at the workers before it
  first waits for its outcome, and does try to refuse a call that none of them could start.
- **A call is only answered** if its keeper reported that the script exited with 0, and its output
  was read to the end. The code that records the output saves each piece that it reads, in order.
- **A caller only prints an answer, or uses up an input file,** after reading that its own call was
  answered. It prints that call's whole output file once, if nothing changes the file meanwhile. It
  only exits with 0 if it has done that, and has read no signal.
- **Recording a script's errors** never takes their file over 1 MiB.

`stet prove --list-claims` prints the exact claims. A request's deadline is also checked against its
ancestors' whenever it's read.

## What's only tested

- **The proved steps add up across processes,** so that one worker wins a call, one outcome stands
  and a refused call never runs. That rests on the system's locks, and on a disk that can rename
  without replacing, as Linux's local ones can. Tests pause a process before each of its file
  operations while another acts, and simulate kills, power cuts and disk faults.
- **The folder reads back as it was written,** and shows who is alive and what's queued.
- **Requests, answers and errors arrive whole** through real files and pipes, an input file is left
  in the right place, and a script gets the right variables and all the time that it should.
- **Each outcome is saved and reported as the right one,** with its exit code, message and times.
  That includes the codes which say that the script never ran.
- **Things happen in time.** Abandoned work is stopped, a caller returns by its deadline, a call is
  refused when it becomes hopeless, and large trees and long queues hold nobody up. Real workers,
  keepers and callers are killed and frozen for that.
- **Every deadlock is broken,** by refusing only the calls that completed it. That's compared with a
  plain model.
- **A worker takes the oldest call that it has time for,** uses all of its places and no more, and
  stops one script without delaying another.
- **Workers and callers obey signals.** A caller can still miss one in the instant when it stops
  catching them, after its call has an outcome.

`stet test --scripts` runs the tests. Those in slow/, of 20,000 calls and of the minute's limit on a
kill, are run by hand. NOTES.md has the finer rules, and AGENTS.md is a guide to the code.
