# Reviews

## 2027-01-09, of ef092f2

Three bugs, seen in the built program on four cores. The first two need hundreds of queued calls.
I saw no wrong answer, no call that ran twice and no panic.

### Bugs

The first two use this, in an empty folder, with `N` workers of `J` jobs. It makes 64 calls, whose
scripts take every place and then make `K` calls each, so there's one deadlock.

    export FCALL_FOLDER=$PWD/shared
    script='[ $FCALL_SERVICE = inner ] && exec echo ok
      sleep 1; for i in $(seq '$K'); do fcall call inner < /dev/null & done; wait'
    for i in $(seq $N); do
      fcall serve --jobs $J --offer outer --offer inner sh -c "$script" 2>> log &
    done
    until [ $(fcall workers | wc -l) = $N ]; do sleep 0.1; done
    for i in $(seq 64); do fcall call outer --report tree$i < /dev/null > out$i 2> err$i & done

**1. Calls are refused as `deadlock` while a worker is getting to them.**
- Input: `N=1 J=64 K=10`. About 2.5s in, when 640 calls are queued and none has been refused, start
  `fcall serve --offer inner echo ok`.
- Right: all 640 are answered. The new worker waits for nobody, and rule 4 in NOTES.md says that a
  call is never refused "while some worker could still get to it and start it in time".
- Seen: 8 to 20 calls were refused, in three runs of three. In the two that I timed from the
  reports, that began 1.2s and 1.3s after the new worker was listed, when 52 and 69 queued calls had
  already been taken. With `N=64 J=1 K=10`, 12 were refused over 20s after it was listed.
- With no extra worker, one deadlock can cost two or three scripts their calls, where one script's
  would free a place: 3 runs of 8 with `N=1 J=64 K=10`, and 3 of 25 with 32 jobs and 32 calls.
  NOTES.md says that only the call that completed it is refused. In one of those runs, 7 calls were
  refused after a place had come free.

**2. A large deadlock takes a minute or more to break, and unrelated calls time out meanwhile.**
- Input: `N=64 J=1 K=20`.
- Right: one script's calls are refused in about 250ms, as NOTES.md says, and the other 63 scripts
  get their answers in seconds. Two scripts that make 640 calls each, on `--jobs 2`, are as many
  calls and as real a deadlock, and all is over in 6.5s.
- Seen: nothing was refused, and all 64 calls timed out at 60s. The workers then took 26s to obey
  SIGTERM. With `--timeout 10m`, nothing had been refused when I gave up after 8 minutes.
- With `N=1 J=64 K=20`, the first call ended after 17s and the last after 50s to 61s. In one run, 62
  of the 64 timed out. With 63 calls, so that there's no deadlock, it still took 39s, and 52s of
  the worker's CPU time.
- It reaches workers that have no part in it. Beside `N=64 J=1 K=10`, one worker runs `echo pong`
  for `ping`, and another runs `fcall call ping; sleep 0.5; echo done` for `other`. Once the 640
  calls are queued, `fcall call other --timeout 3s` should be answered, by rule 8. It timed out in
  three runs of three. In the one that I timed, its script had finished at 0.9s.

**3. Stopping a script whose `stet-exec` is held by a debugger makes unrelated calls time out.**
- Input: one worker has `--jobs 2 --offer hard --offer quick`, and runs `sleep 12` for `hard` and
  `echo ok` for `quick`. Call `hard` with `--timeout 1s`, and attach to its keeper's parent with
  `PTRACE_ATTACH`, as `gdb -p` does. Keep calling `quick` with `--timeout 500ms`.
- Right: every `quick` is answered. The ticket and rule 13 say that stopping one script never delays
  an unrelated call. README.md's limit for this case only says that the script isn't stopped.
- Seen: four calls to `quick` timed out, which is 2s of them.

### For the owner to decide

README.md or NOTES.md allows each of these. I saw each, and it could hurt a user.
- **A backlog on a worker whose scripts call it mostly fails.** With `--jobs 8`, and an `outer` that
  runs `sleep 0.1; fcall call inner` on the same worker, 43 of 50 calls failed, over 11s. Each place
  that a refusal frees takes the next `outer`, which is older than any `inner`, and deadlocks again.
  Should a script's calls go first?
- **A worker's first signal fails the calls that need that worker again.** With `--jobs 4`, the one
  running script's `fcall call inner` got `no_worker`, with three places free. Should a worker
  that's finishing still serve its own scripts?
- **A shell script's cleanup can be skipped if its worker gets SIGKILL.** In sh and bash,
  `trap 'touch cleaned; exit' TERM; sleep 20` left no file, though the script prints nothing itself.
  NOTES.md only warns that printing gets it SIGPIPE then.
- **If `stet-exec` gets SIGKILL, its script runs on** after its call has ended, and a worker with
  one job starts a second beside it. That's one of README.md's three limits on stopping a script.
- **A script that finishes in time times out if its worker is frozen.** One that ended at 0.3s gave
  exit code 5 at 1s. Rule 8's only exception is a keeper that's killed.

Neither page mentions these two, and both fail with a message:
- `--jobs 64` works with `ulimit -n 1024`. With 512 the worker starts, but under load it fails some
  calls and exits with 8, and 150 of 200 calls got `no_worker`.
- A script doesn't get its worker's extra descriptors, as from `3> audit` or `<(...)`.

### What held

- 12,000 calls to one worker with 64 jobs, mixing answers, failures, timeouts, `kill -9 0`,
  leftovers and nested calls. Each had the right outcome and one line in the log, and the worker
  didn't grow.
- Stopping scripts with 3,000 processes, 400 levels of them, 4 GiB of output or 6 GiB of memory, and
  62 scripts at once. No call beside them took over 0.2s.
- Scripts under `timeout`, `setsid` and `bash -m`, 3,400 calls whose time ran out as their scripts
  started, a worker killed during the 2s of grace, and a call that took 130s.
- Timeouts from 1us to 292 years, odd values of `--jobs`, and odd arguments, variables and folder
  names, including links and names that aren't UTF-8.
- Input that's endless, closed, partly read or from /proc. Output that's closed, full, non-blocking
  or unread for 35s. Reports to links, pipes and the standard streams.
- A worker under `nohup`, on one core, with SIGCHLD ignored or with no log, and one whose program
  file or shared folder was removed while it ran.

### What's called proved

I made seven slips in a copy, and all 102 claims were still proved. I didn't run the tests on it.
- A timeout exits with 9, which says that it's safe to call again.
- The tree shows every call as answered.
- A `cycle` is saved as `no_worker`.
- A script's call gets 1s less than it should.
- Only the start of each piece of a request is saved.
- Some of an answer is read and dropped, by `drain`.
- `Script.stop` doesn't call `exec.stop`.

README.md now says that those parts are only tested, and that a deadlock is proved of what was seen,
which may be out of date by the time of the refusal.
