// Workers sweep up after processes that were killed.
import server/scenarios { read_file, run_command, start_command, wait, write_file }
import ../main { Marks, files_in, start_call, start_office, start_worker, with_folder }

with main

test "what killed processes leave is swept up, and nobody's own files are" with scenarios {
  with_folder(() => {
    folders: List<Text> = ["workers", "chains", "queue"]
    for folder in folders { write_file("/shared/{folder}/notes.txt", "mine") }
    server = start_worker("-o claim")
    callers = List.filled_by(2, _ => start_command("call claim", piped_input: "sleep=50".bytes))
    wait(1s)
    for process in callers + [server] { process.signal(:kill) }
    wait(1s)
    expect folders.all(folder => files_in(folder).size > 1)

    _ = start_worker("-o estimate")
    expect folders.map(folder => files_in(folder).size) == [2, 1, 1]
    expect folders.all(folder => read_file("/shared/{folder}/notes.txt") == "mine")
  })
}

test "a deadlock is broken whichever worker is frozen, and the turns are swept up" with scenarios {
  with_folder(() => {
    write_file("/shared/turns/notes.txt", "mine")
    workers = start_office()
    _ = start_call("claim", "sleep=2 call=coverage")
    _ = start_call("coverage", "mark_call sleep=9")
    wait(each(2s, 2125ms))
    workers[each(0, 1)].signal(:stop)
    expect run_command("FCALL_CALL={Marks.all()[0]} call claim -t 2s").exit_code == 4

    for server in workers { server.signal(:kill) }
    wait(250ms)  // A turn is kept until its round is over.
    _ = start_worker("-o claim")
    expect files_in("turns").size == 1 and read_file("/shared/turns/notes.txt") == "mine"
  })
}
