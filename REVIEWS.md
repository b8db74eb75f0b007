# Reviews

Bugs 1, 2 and 4 have since been fixed, as have the hangup and the empty fallback. The rest stand.

## 2027-01-09, of ef092f2

Three bugs, seen in the built program on four cores. The first two need hundreds of queued calls.
I saw no wrong answer, no call that ran twice and no panic.

### Bugs

The first two use this, in an empty folder, with `N` workers of `J` jobs. It makes 64 calls, whose
scripts take every place and then make `K` calls each, so there's one deadlock.

    export FCALL_FOLDER=$PWD/shared
    script='[ $FCALL_SERVICE = inner ] && exec echo ok
      sleep 1; for i in $(seq '$K'); do fcall call inner < /dev/null & done; wait'
    for i in $(seq $N); do
      fcall serve --jobs $J --offer outer --offer inner sh -c "$script" 2>> log &
    done
    until [ $(fcall workers | wc -l) = $N ]; do sleep 0.1; done
    for i in $(seq 64); do fcall call outer --report tree$i < /dev/null > out$i 2> err$i & done

**1. Calls are refused as `deadlock` while a worker is getting to them.**
- Input: `N=1 J=64 K=10`. About 2.5s in, when 640 calls are queued and none has been refused, start
  `fcall serve --offer inner echo ok`.
- Right: all 640 are answered. The new worker waits for nobody, and rule 4 in NOTES.md says that a
  call is never refused "while some worker could still get to it and start it in time".
- Seen: 8 to 20 calls were refused, in three runs of three. In the two that I timed from the
  reports, that began 1.2s and 1.3s after the new worker was listed, when 52 and 69 queued calls had
  already been taken. With `N=64 J=1 K=10`, 12 were refused over 20s after it was listed.
- With no extra worker, one deadlock can cost two or three scripts their calls, where one script's
  would free a place: 3 runs of 8 with `N=1 J=64 K=10`, and 3 of 25 with 32 jobs and 32 calls.
  NOTES.md says that only the call that completed it is refused. In one of those runs, 7 calls were
  refused after a place had come free.

**2. A large deadlock takes a minute or more to break, and unrelated calls time out meanwhile.**
- Input: `N=64 J=1 K=20`.
- Right: one script's calls are refused in about 250ms, as NOTES.md says, and the other 63 scripts
  get their answers in seconds. Two scripts that make 640 calls each, on `--jobs 2`, are as many
  calls and as real a deadlock, and all is over in 6.5s.
- Seen: nothing was refused, and all 64 calls timed out at 60s. The workers then took 26s to obey
  SIGTERM. With `--timeout 10m`, nothing had been refused when I gave up after 8 minutes.
- With `N=1 J=64 K=20`, the first call ended after 17s and the last after 50s to 61s. In one run, 62
  of the 64 timed out. With 63 calls, so that there's no deadlock, it still took 39s, and 52s of
  the worker's CPU time.
- It reaches workers that have no part in it. Beside `N=64 J=1 K=10`, one worker runs `echo pong`
  for `ping`, and another runs `fcall call ping; sleep 0.5; echo done` for `other`. Once the 640
  calls are queued, `fcall call other --timeout 3s` should be answered, by rule 8. It timed out in
  three runs of three. In the one that I timed, its script had finished at 0.9s.

**3. Stopping a script whose `stet-exec` is held by a debugger makes unrelated calls time out.**
- Input: one worker has `--jobs 2 --offer hard --offer quick`, and runs `sleep 12` for `hard` and
  `echo ok` for `quick`. Call `hard` with `--timeout 1s`, and attach to its keeper's parent with
  `PTRACE_ATTACH`, as `gdb -p` does. Keep calling `quick` with `--timeout 500ms`.
- Right: every `quick` is answered. The ticket and rule 13 say that stopping one script never delays
  an unrelated call. README.md's limit for this case only says that the script isn't stopped.
- Seen: four calls to `quick` timed out, which is 2s of them.

### For the owner to decide

README.md or NOTES.md allows each of these. I saw each, and it could hurt a user.
- **A backlog on a worker whose scripts call it mostly fails.** With `--jobs 8`, and an `outer` that
  runs `sleep 0.1; fcall call inner` on the same worker, 43 of 50 calls failed, over 11s. Each place
  that a refusal frees takes the next `outer`, which is older than any `inner`, and deadlocks again.
  Should a script's calls go first?
- **A worker's first signal fails the calls that need that worker again.** With `--jobs 4`, the one
  running script's `fcall call inner` got `no_worker`, with three places free. Should a worker
  that's finishing still serve its own scripts?
- **A shell script's cleanup can be skipped if its worker gets SIGKILL.** In sh and bash,
  `trap 'touch cleaned; exit' TERM; sleep 20` left no file, though the script prints nothing itself.
  NOTES.md only warns that printing gets it SIGPIPE then.
- **If `stet-exec` gets SIGKILL, its script runs on** after its call has ended, and a worker with
  one job starts a second beside it. That's one of README.md's three limits on stopping a script.
- **A script that finishes in time times out if its worker is frozen.** One that ended at 0.3s gave
  exit code 5 at 1s. Rule 8's only exception is a keeper that's killed.

Neither page mentions these two, and both fail with a message:
- `--jobs 64` works with `ulimit -n 1024`. With 512 the worker starts, but under load it fails some
  calls and exits with 8, and 150 of 200 calls got `no_worker`.
- A script doesn't get its worker's extra descriptors, as from `3> audit` or `<(...)`.

### What held

- 12,000 calls to one worker with 64 jobs, mixing answers, failures, timeouts, `kill -9 0`,
  leftovers and nested calls. Each had the right outcome and one line in the log, and the worker
  didn't grow.
- Stopping scripts with 3,000 processes, 400 levels of them, 4 GiB of output or 6 GiB of memory, and
  62 scripts at once. No call beside them took over 0.2s.
- Scripts under `timeout`, `setsid` and `bash -m`, 3,400 calls whose time ran out as their scripts
  started, a worker killed during the 2s of grace, and a call that took 130s.
- Timeouts from 1us to 292 years, odd values of `--jobs`, and odd arguments, variables and folder
  names, including links and names that aren't UTF-8.
- Input that's endless, closed, partly read or from /proc. Output that's closed, full, non-blocking
  or unread for 35s. Reports to links, pipes and the standard streams.
- A worker under `nohup`, on one core, with SIGCHLD ignored or with no log, and one whose program
  file or shared folder was removed while it ran.

### What's called proved

I made seven slips in a copy, and all 102 claims were still proved. I didn't run the tests on it.
- A timeout exits with 9, which says that it's safe to call again.
- The tree shows every call as answered.
- A `cycle` is saved as `no_worker`.
- A script's call gets 1s less than it should.
- Only the start of each piece of a request is saved.
- Some of an answer is read and dropped, by `drain`.
- `Script.stop` doesn't call `exec.stop`.

README.md now says that those parts are only tested, and that a deadlock is proved of what was seen,
which may be out of date by the time of the refusal.

## 2027-01-09, second review, of 0f9ccd7

Two more bugs, seen in the built program on four cores, with the folder on ext4. The code is as the
first review found it, and I didn't try its three bugs again. I saw no answer go to the wrong call,
no call that ran twice and no panic.

### Bugs

**4. After a script has made thousands of calls, its caller is seconds past its deadline, and a
fallback is lost.** Nothing has to be queued: one call at a time is enough.
- Input, in an empty folder:

      export FCALL_FOLDER=$PWD/shared
      fcall serve --offer item echo ok 2>> log &
      fcall serve --offer batch sh -c 'while :; do fcall call item > /dev/null; done' 2>> log &
      until [ $(fcall workers | wc -l) = 2 ]; do sleep 0.1; done
      time fcall call batch < /dev/null 2> tree

- Right: it returns at 60s. Rule 7 in NOTES.md says that I never wait past my deadline unless I'm
  slow to read, and this prints to a file.
- Seen: 62.2s and 62.7s, after 6,000 and 10,700 calls. With four such loops in the script and
  several jobs for `item`, it took 64s to 72s. With one loop and the folder on tmpfs, it took 60.4s.
- **It defeats `--spare`.** With the four loops, a third worker runs
  `fcall call batch --spare 300ms --report r || echo fallback` for `claim`. By rule 11,
  `fcall call claim --tree off` should print `fallback` at 59.7s. In three runs of three it printed
  no answer, and exited with 5.
- An answer is late too. When the script stops a second before its deadline and prints `done`,
  `x=$(fcall call batch)` ends at 61.6s, or at 60.2s and 60.8s with `--tree off`. Rule 8 says by 60s.
- With `--tree off`, a caller that timed out was on time in two runs. But in the one that I followed
  up, the one-job worker of `batch` then took no call for 4s, so four calls to its other service,
  each with `--timeout 1s`, timed out.

**5. A slow reader of the answer changes the times and outcomes in the tree.**
- Input: one worker runs `cat` for `note`. For `s`, another runs
  `(sleep 9 | fcall call note) > /dev/null & sleep 0.1; seq 100000`. Run
  `fcall call s --timeout 5s | (sleep 6; tail -1)`, whose reader is as slow as `less` might be.
- Right: `note` was canceled at about 370ms, when `s` ended. NOTES.md says that "the tree says that
  such a call ended with its parent", and so it does with `| tail -1`.
- Seen: `s` was answered in 369ms, but `note` below it has `timed out`, after 5986ms in the queue.
  With `sleep 3` it's canceled, after 3011ms. A call whose caller got `kill -9` in the queue just
  before its script ended is shown in the same way.

### For the owner to decide

README.md or NOTES.md allows each of these. I saw each, and it could hurt a user.
- **Closing a worker's terminal can kill its scripts partway.** One hangup brings a foreground
  worker two SIGHUPs, from bash and from the system, and it takes the second as "give up". Its calls
  exited with 7 in 15 tries of 15 on a plain terminal, and 2 of 5 at tmux's `kill-window`. So they
  did at one Ctrl-C to `timeout 100 fcall serve ...`, in 2 of 5. Should signals that come within a
  moment of each other count as one?
- **A fallback can get an empty request, with no warning.** Take the script
  `fcall call estimate --spare 300ms || fcall call rough`. If `estimate` is `too_late` from the
  start, `rough` gets the script's input. If it's refused after waiting, with the same exit code 9
  ("safe to call again"), or times out, `rough` gets nothing, and its answer is passed on as good.
- **A call is refused as `deadlock` though the wait would end by itself.** One worker's script runs
  `fcall call b --timeout 1s || true`, and then the only worker for `b`, in another chain, calls the
  first with 60s left. That call is refused, though it could have started within a second. It's the
  same if the first call is in the background and is never waited for. NOTES.md calls both
  deadlocks, but its rule 4 says never "while some worker could still get to it".
- **A canceled script can't make a call to undo its work.** In a `trap ... TERM`, `fcall call undo`
  exits with 6 at once, though the script has 2s to clean up.
- **A mistyped service can look like a timeout.** `sleep 2 | fcall call typo --timeout 1s` exits
  with 5, which says that work may have been done, and not at once with 3.

Neither page mentions these:
- Each of a script's calls keeps about 24 KB of the disk until its whole chain ends: 40 MB after
  1,700 calls, which took 9s.
- A worker whose log goes to a pipe that nobody reads stops taking calls once that's full. They time
  out, and aren't refused.
- A script's `own` time includes the wait for its leftovers, so one that exits at once shows 254ms.
- If a script's errors don't end with a newline, the tree's heading goes on the same line.
- A script doesn't get its worker's variables whose names begin with `STET_`.

### What held

- 5,800 chains of three levels, with needs, `--spare` and short timeouts, while workers were
  replaced 1,700 times and frozen as often. None got `no_worker`, `cycle` or `deadlock`, no refused
  script ran, the reports agreed with the log, and nothing was left in the folder.
- A chain 250 calls deep, whose last script had gone 0.3s after the first call was canceled.
- Stopping processes that ignore SIGTERM and keep forking into new sessions, or were started by a
  thread, or whose main thread has exited, or that have odd names. Also a worker inside a script.
- Leftovers and cleanup under `setsid` and `timeout`, which got their time.
- Ctrl-C to a worker on a terminal, with and without `| tee`, and a hangup to one in the background.
- Needs and `--spare` of 292 years, services named `.`, `..`, `-x` and `help`, a folder reached by
  `link/..`, and a caller under `nohup`, with little memory or stack, or from before `--jobs`.
- A script's signal mask, limits, umask and CPUs, which are those of its worker's shell.
