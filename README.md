# fcall

Lets scripts call one another through request and reply files in a shared folder, on one Linux
machine and with no server. Deadlines and cancellation pass down the chain of calls, and a call that
would leave workers waiting on each other, or that nobody can start in time, is refused.

    stet release -o out/fcall
    PATH="$PWD/out:$PATH"
    demo/run

The demo starts an insurer's four scripts, and makes four claims. The first prints:

    pay 690
    call        start  total  queued    own  below  worker          outcome
    claim         0ms  467ms     0ms   49ms  418ms  28589-b0e2de95  answered
      coverage    9ms  119ms     0ms  118ms    0ms  28590-4233c145  answered
      estimate  137ms  299ms     0ms   67ms  230ms  28591-8670390e  answered
        parts   144ms  230ms     0ms  230ms    0ms  28592-d9e04f3f  answered

A call's total is the time that it was `queued`, the time that its script ran on its `own`, and the
time that the script had calls open `below` it. The last claim's estimate hangs, so it falls back to
`refer to an adjuster`.

## Use

    export FCALL_FOLDER=$(mktemp -d)
    fcall serve --offer shout tr a-z A-Z &
    until fcall workers | grep -q shout; do sleep 0.1; done
    echo hello | fcall call shout --timeout 5s
    kill $!

**`fcall serve --offer SERVICE PROGRAM [ARGUMENT...]`** is one worker. It takes the oldest call
first, and runs the program with the request on standard input. If that exits with 0, its output is
the answer. As with a shell's `$(...)`, that ends when every process has closed it, so redirect the
output of any that shouldn't be waited for. If one holds it until the deadline, the caller says
`timed out: the script exited, but a process that it left still holds its output`.

Repeat `--offer` for several services. A worker runs one call at a time, unless it has `--jobs`
(below). At SIGTERM, SIGINT or SIGHUP it withdraws its offer and finishes every call that it's
running. Signals within 200ms of the first count as that one, since closing a terminal or one Ctrl-C
can send several. At a later one it gives them all up.

A script makes calls of its own with `fcall call`, and they become its children. It gets
`FCALL_SERVICE`, `FCALL_REMAINING_MS` (as of its start), `FCALL_ANCESTRY` (the services above it,
outermost first), `FCALL_FOLDER` and `FCALL_CALL`. If its call ends first, it gets SIGTERM, and 2s
later it's killed with all that it started.

Once a script has failed, or has exited with 0 and its answer is whole, the processes that it left
behind can't change its outcome. The caller waits for them and their standard error for about 250ms
at most, and never past its deadline. Then they get SIGTERM, and 2s later they're killed. The worker
takes another call in its place when they've gone. If the script's keeper (below) is killed, the
call waits for that too, and may time out.

Each script runs under a *keeper* (`fcall keep`), a small process that stops it in the same way,
about 250ms later, if its worker is frozen. Stopping a script has three limits:

- If a worker freezes during the 2s, the kill can take a minute.
- If the worker and the keeper are both frozen, the script runs until either is continued.
- The keeper's parent, `stet-exec`, tracks the script's processes. If that gets SIGKILL, or is
  frozen and the worker can't continue it, the call still ends by its deadline, but they aren't
  stopped.

**`fcall call SERVICE`** sends standard input, and prints the answer. The script's standard error
and the tree go to standard error.

If standard input is a file, as a script's own request is, only an answer uses it up. However else
the call ends, even by SIGKILL, the file is left where it was for whatever reads it next. So in
`fcall call estimate || fcall call rough`, both get the request. That has these limits:

- A pipe, a socket or a device can't be put back, so what the call read of it is gone. Save it in a
  file first. Some shells use a pipe for `<<` and `<<<`.
- The caller has to open the file again through /proc. If it can't, as when another user opened the
  file for it, it reads it as it would a pipe.
- The position only moves once the call is answered. So calls that share a file at the same time
  each send all that's left of it.
- It moves just before the answer is printed, and stays there if the printing or the report fails.

Only the first 1 MiB (1,048,576 bytes) of a call's standard error is kept, including what the
script's own calls pass on. The rest is dropped without holding the script up, and the caller then
adds the line `fcall: SERVICE: standard error was cut after 1 MiB`. An answer has no limit but the
disk. A reader that's slow to take the answer or the errors holds the caller up, even past its
deadline, as it would any program.

- `--timeout` is 60s by default. In a script it's all that the parent has left, and never more.
- `--spare DURATION` keeps time for the script that makes the call (below).
- `--tree on` or `off` chooses whether to print the tree. By default only an outermost call does.
- `--report FILE` saves the tree as a JSON list, in the same order, with each call's `depth` and
  `limit_ms`, which is the time from when it was made to its deadline, or 0 if it had none left.

With up to 20,000 calls below it, a caller has ended within 250ms of its outcome, with its tree and
report whole. It reads each call as that ends, so these take longer, even past the deadline:

- A larger tree is whole too, but each further 20,000 calls add about 100ms after the outcome, and
  25 MB of memory. With no tree or report, it's about 15ms and little memory.
- Calls that are still open at the outcome all end at once, which takes about 40ms for each 100 on
  four cores. So over about 500 of those make the caller late.
- A caller that's been frozen has to catch up, at about 50ms for 1,000 calls.

Each call keeps about 24 KB of the disk until its chain is removed, which takes about 3s for 20,000.

| Exit code | Outcome in the report | Meaning |
|-|-|-|
| 0 | `answered` | |
| 1 | `failed`, `crashed` | The script exited with another code, or it or its keeper was killed. |
| 2 | | The command line is wrong. |
| 3 | `no_worker` | No living worker offers the service. The script never ran. |
| 4 | `cycle`, `deadlock` | Its workers are all waiting, among its ancestors or across chains. The script never ran. |
| 5 | `timed_out` | |
| 6 | `canceled`, `parent_ended`, `caller_lost` | The caller got a signal or died, or a call above it is over. After Ctrl-C the code is 130. |
| 7 | `worker_lost`, `worker_failed` | The worker died, or couldn't start the script or save its output. |
| 8 | | fcall couldn't use the folder, or its own input or output. |
| 9 | `too_late` | Too little time is left to start it. The script never ran, so it's safe to call again. |

After 1 or 5 to 8 the script may have done some or all of its work. No call is ever retried.

**`fcall workers`** lists the living workers and their services, and ends the line of one that has
several jobs with, say, `(8 jobs)`. Every command takes `--folder DIR` in place of `FCALL_FOLDER`.

The folder belongs to one user on one machine. Its files get their modes from the umask, and
deadlines use the time since boot. Anyone who can write to it can read, serve or spoil any call.

## Several calls at once

    fcall serve --jobs 8 --offer estimate ./estimate

`--jobs N` gives a worker N *places*, from 1 to 64, and it has one by default. Each place runs one
call at a time, for any of the worker's services. Whenever one is free, it takes the oldest call
that has its need left.

- Each call has its own script, answer, errors, deadline and line in the log, and stopping one
  doesn't hold up the others. A script's leftovers keep its place until they've gone.
- It's still one worker, with one id in trees and reports. If it's killed or frozen, that happens to
  all of its calls.
- Calls are refused as they would be by N workers. So wherever this page has a worker waiting, or
  among a call's ancestors, that's in all of its places. A script can call a service of its own
  worker, as long as there's a place that can get to the call.

## Deadlocks and long queues

If workers are all waiting on each other, the calls that completed that deadlock are refused, and
the others go on. None is refused more than 250ms after a worker or a place that could get to it
became free. That has two limits:

- A worker that's frozen in the instant of refusing a call still does so when it's continued. No
  other worker can take the call meanwhile.
- A deadlock isn't broken while the machine is too slow to check one call of each of its scripts in
  200ms. That takes about 10ms for 64 scripts.

On four cores, a deadlock of 64 scripts and 1,280 queued calls is broken within about 2s. While they
wait, those calls take about half a core, and each script that's running about a fiftieth of one.
Outermost calls that are queued take twice as much. If the folder can't have named pipes, callers
have to poll, and a few hundred that are queued slow the whole machine.

## When time is short

**A worker can say how much time it needs** for each service, so that it doesn't start what would
be killed partway:

    fcall serve --offer estimate=300ms --offer coverage ./office

It takes the oldest call that has at least its need left. The ones that it passes over keep their
places for workers that need less, and without `=` a worker needs none. `fcall workers` shows a need
in milliseconds, rounded up.

The script's `FCALL_REMAINING_MS` is at least the need, and it may use all of its call's time. With
a need, that number is as of when the worker took the call, so allow a few milliseconds for the
script to start, and more on a machine that's overloaded.

If some living workers outside a call's ancestors offer its service, but each of them, busy or idle,
needs more than it has left, it's refused as `too_late`, with exit code 9:

    fcall: estimate: refused, since too little time is left

That's at once if it's so from the start. Otherwise it's within about 50ms of running too short, or
250ms of losing the last worker that was quick enough. Needs don't change when a call gets
`no_worker` or `cycle`, and a worker that needs too much is no way out of a `deadlock`.

**A script can keep time for itself,** so that it can fall back on something else:

    fcall call estimate --spare 300ms || echo "refer to an adjuster"

That call's deadline is 300ms before the script's, or the end of its own `--timeout` if that's
sooner, and the calls below it inherit it. If that leaves no time at all, it's `too_late` at once,
whoever offers the service. The script's 300ms include the moment that the caller takes to exit. In
an outermost call `--spare` does nothing, so you can try a script by hand.

Needs and `--spare` are written as `--timeout` is, and have to be more than 0s. A worker can't offer
a service twice with different needs.

## In the folder

    workers/ID                 a worker's services, needs and jobs, locked while it lives
    queue/CALL.ROOT.SERVICE    a ticket for each call that's waiting
    turns/round-N              an empty file, whose maker looks for deadlocks in that 250ms
    chains/ROOT/CALL/request   its ancestry and deadline, locked while its caller lives
                     pager     a named pipe, which wakes the caller while it's queued
                     claim     the ticket, once a worker has locked and renamed it
                     outcome   put there by a rename that can't replace, so the first one stands
                     reserved  the outcome of a script that finished in time, for whoever settles it
                     status    how the script ended, which its keeper leaves for the worker
                     exited    an empty file, once the keeper has seen the script exit with 0
                     held      an empty file, if the worker then found its output still open
                     cut       an empty file, if some of the script's errors were dropped
                     input, output, errors, children/

The last process to leave a chain removes it. If it has over 100 calls, that process starts
`fcall sweep` to do so in the background, and doesn't wait. Workers sweep up after any of them that
were killed.

## What's proved

Each proof is about what one process, or one of a worker's places, does with what it read from the
folder and the clock. None says that what it read is still so when it acts.

**One outcome**
- fcall never renames or saves over a file, apart from a report. It only rewrites a ticket, after
  locking it and then seeing that it's still in the queue.
- A chain is only removed after getting an exclusive lock on it. Ending a call or freeing its input
  and output never removes an outcome.
- A process that ends a call goes by the outcome that's then in the call's file, and not the one
  that it proposed. So does the caller, when it chooses its message and exit code.
- A worker reserves a script's outcome before it gives the leftovers their 250ms. It only reserves
  what it saw of that script, and only if it then finds the call still open. A process that ends the
  call first looks for a reserved outcome, and writes that in place of its own.
- A worker starts at most one keeper for a call that it has won, and a keeper starts the script at
  most once, on that call's input file. Each first checks that the call is still open.
- A place that has started a keeper always runs the code that stops it, whatever fails. That this
  code does stop the script is only tested.

**Deadlines**
- No call has longer than its `--timeout`.
- A script's call, which is one that's made with `FCALL_CALL` set, has a deadline no later than its
  parent's less any `--spare`, and no later than any ancestor's. Its ancestry is its parent's, and
  the parent.
- The formula for that deadline gives the sooner of the call's own limit and its parent's deadline
  less `--spare`. That a real call gets all of that time is only tested.
- A worker with a need only takes a call that had that much left when it last read the clock. It
  gives the keeper the time that it found, as `FCALL_REMAINING_MS`.
- A check on a call lets it go on only if it has no outcome, has time left, and hasn't lost its
  caller, worker or parent. The check cuts it short for no other reason.
- While a caller waits for the outcome, it never asks to sleep past the deadline.

**Refusals**

A worker is *no use* to a call if it doesn't offer the service, has all of its places among the
call's ancestors, or needs more time than the call has left.
- A caller only refuses its queued call if two looks at the workers agree, and find every one of no
  use. It looks before it first waits, and does try to refuse the call if it finds that.
- The reason that it chooses is `no_worker` if none offers the service, and `cycle` if all who do
  have all of their places among its ancestors, whatever their needs. Otherwise it's `too_late`.
- A call that isn't queued yet is only refused as `too_late`, after two such looks or because
  `--spare` left it no time. It's then never queued, so no worker can take it.
- A call is only refused as `deadlock` if it was seen among stuck calls: every worker that could
  start one of them in time had all of its places waiting on them. Each was seen to be still queued,
  with time left and no ended ancestor, and two looks agreed on the workers. The clock is read
  before all of that, and again just before the rename that refuses the call, which only goes ahead
  if under 200ms have passed.
- No other code refuses a call.

**Answers**
- A keeper only reports success if the script exited with 0, and it heard that the output had ended.
- A worker only answers a call after that report, and after reading the output to its end. The code
  that records the output saves each piece that it reads, in order, in a new file for that call.
  That no other code reads and drops a piece is only tested.
- A caller prints an answer only after reading that its own call was answered. It prints the whole
  of that call's output file, once, if nothing changes the file meanwhile. A call can't exit with 0
  unless it has printed that.
- A caller only runs the code that uses up an input file after reading that its own call was
  answered, and can't exit with 0 unless it has.
- A caller that has read a signal doesn't exit with 0. For SIGINT its code is 130, unless fcall
  itself fails.

**Errors**
- Recording a script's errors never takes their file over 1 MiB. Each piece is added whole or as far
  as it fits, and they're only marked as cut if one didn't fit.

## What's only tested

- **That those steps add up across processes,** so that one worker wins a claim, one outcome stands
  and a refused call never runs. That rests on the system's locks, on each being kept for long
  enough, and on a disk that can rename without replacing, as Linux's local ones can. Tests stop a
  process before each of its file operations while another acts, simulate kills, power cuts and disk
  faults, and kill real workers.
- **The folder's contents:** that each call's files have names of their own, that they read back as
  written, and finding the queue and who is alive. A look at the workers takes time, so tests
  replace workers throughout the two looks, to see that no call is refused while one of them is
  free.
- **That a failure is reported as the right one:** that a refusal is saved with the reason that was
  chosen, and that each outcome has the right exit code, message and entry in the tree. That
  includes the codes which say that the script never ran.
- **That the whole request reaches the script,** that reading it from a file leaves that where it
  was, and that an answer moves it to the request's end.
- **That things happen soon:** that abandoned work is stopped, that a caller returns on time, and
  that a call is refused when it becomes hopeless later. Real workers, keepers and callers are
  killed and frozen for that. The minute's limit on a kill is tested in slow/, outside the gate.
- **That a large tree is whole and on time,** and that its chain is removed without holding anyone
  up. Trees of 20,000 calls are tested in slow/.
- **That a caller reads every signal.** One can still be missed in the instant when it stops
  catching them, after its call has an outcome.
- **The pipes between a worker, its keeper and its script,** and so that an answer which goes on
  after its script is whole, and that a worker sees a script's end without waiting for its
  leftovers. Only real processes try that.
- **That a worker never runs more scripts than it has jobs,** that it uses all of its places, and
  that stopping one script delays no other. Real scripts time out, ignore SIGTERM, flood and freeze
  beside others for that.
- What a signal does to a worker's calls, and that its callers learn how many jobs it has.
- That needs get from the command line to the worker and its callers, that a worker takes the oldest
  call that it has time for, and that passing over the others doesn't keep it busy.
- That a call which is too late from the start is refused before its input is read, and that the
  keeper hands `FCALL_REMAINING_MS` on to the script.
- That no piece of a script's errors is skipped, and that its caller passes on those that were kept
  and says when they were cut.
- That a timeout is put down to a leftover when one held the answer open, and not otherwise.
- That every deadlock is broken, by refusing only the calls that complete one, and the tree's times.
  Those are compared with plain models, in which a worker with N jobs is N workers. The report's
  `limit_ms` is tested by examples.
- That calls are put in the order in which they were queued, which goes by their tickets' times. If
  the system's date is set back meanwhile, another script's calls may be refused in their place.
- That a long queue takes little work, that its callers are woken, and that workers take turns to
  look for deadlocks. The compiler checks that a place which is running a script lists no folder.

A request's deadline is also checked at run time against its ancestors', whenever it's read.
